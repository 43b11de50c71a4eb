// Each label's color, which the slices, the model and the controls all share.
import icons { Icon }
import ./labels { Label }

// Each part is from 0 to 255.
pub data Color { red: F64, green: F64, blue: F64 }

pub fn Color.new(red: F64, green: F64, blue: F64) -> Color { Color { red, green, blue } }

pub table color_of(label: Label) -> Color {
  :unlabeled => Color(70, 66, 62)
  :rock      => Color(96, 128, 176)
  :bone_1    => Color(246, 196, 108)
  :bone_2    => Color(72, 208, 196)
  :bone_3    => Color(248, 122, 96)
  :bone_4    => Color(180, 148, 255)
  :bone_5    => Color(170, 222, 96)
}

pub fn Color.mixed(self, other: Color, share: F64) -> Color {
  Color(
    @red + (other.red - @red) * share,
    @green + (other.green - @green) * share,
    @blue + (other.blue - @blue) * share,
  )
}

pub fn Color.lit(self, light: F64) -> Color { Color(@red * light, @green * light, @blue * light) }

pub fn Color.pixel(self) -> [u8; 4] { [byte(@red), byte(@green), byte(@blue), 255] }

fn byte(level: F64) -> u8 { u8(level.to_int_clamped(0, 255)) }

// A locked bone's dot gives way to a padlock.
pub view Swatch(label: Label, is_locked: Bool = false) {
  live color = color_of(label)

  <span
    class="swatch"
    class.locked={is_locked}
    style.color="rgb({@color.red} {@color.green} {@color.blue})"
  >
    if is_locked { <Icon name={icons.lock}/> }
  </span>
}
