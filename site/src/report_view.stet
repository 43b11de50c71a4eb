// The table of bones, and the sum that accounts for every cell.
import fields
import extra/data_table
import ./bench
import ./colors { Swatch, color_of }
import ./differences { Difference }
import ./growing
import ./labels { Label }
import ./report { BoneReport, Fragment, Report, Tally }
import ./viewer

// What the table sorts by.
data Row { bone: Text, volume: Int, fragments: Int, contacts: Int }
Row is fields.Fields

const columns: List<data_table.Column> = [
  data_table.column("bone", "Bone", width: 84),
  data_table.column("volume", "Volume", width: 100, numeric: true),
  data_table.column("fragments", "Fragments", width: 116, numeric: true),
  data_table.column("contacts", "Contacts", width: 96, numeric: true),
]

pub view BoneTable(bones: List<BoneReport>) {
  live rows = bones.map(it => Row {
    bone: it.bone.title,
    volume: it.volume,
    fragments: it.fragments.size,
    contacts: it.contacts.size,
  })

  live table = data_table.table(@rows, row => row.bone, columns, is_paged: false)

  <data_table.Table table={@table} label="Bones" cards={false} class="bones">
    view cell(row, field) {
      found = bones.first_where(it => it.bone.title == row.bone) else return
      match field {
        "bone" => {
          <span class="name">
            <Swatch label={found.bone} is_locked={bench.locked.bones.has(found.bone)}/>{row.bone}
          </span>
          <LockButton bone={found.bone} has_cells={found.volume > 0}/>
        }
        "volume" => <Volume found={found}/>
        _ if found.volume == 0 => {}
        "fragments" => <FragmentButton bone={found.bone} fragments={found.fragments}/>
        else => <Contacts found={found}/>
      }
    }
  </data_table.Table>
}

view Volume(found: BoneReport) {
  <span class="volume" class.muted={found.volume == 0}>
    if found.volume == 0 { "not painted" } else { "{found.volume.with_commas()} mm³" }
  </span>
  <Difference bone={found.bone} volume={found.volume}/>
}

// It keeps the focus while the labels grow, and ignores a press, since the cells are out of date.
view LockButton(bone: Label, has_cells: Bool) {
  live is_locked = bench.locked.bones.has(bone)
  live verb = if @is_locked { "Unlock" } else { "Lock" }

  fn press() {
    if @is_locked { return bench.unlock(bone) }
    if not growing.is_busy and growing.separation is some(latest) {
      bench.lock(bone, latest.growth)
    }
  }

  <button
    class="small lock"
    aria-label="{@verb} {bone.title}"
    disabled={not @is_locked and not has_cells}
    aria-disabled={not @is_locked and growing.is_busy}
    on.click={press()}
  >
    {@verb}
  </button>
}

// Each press moves the crosshair to the bone's next fragment, from the largest down.
view FragmentButton(bone: Label, fragments: List<Fragment>) {
  fn visit_next() {
    current = fragments.find_where(fragment => fragment.heart == viewer.crosshair)
    viewer.look_at(fragments[((current else -1) + 1) % fragments.size].heart)
  }

  <button
    class="link"
    aria-label="{bone.title}: {fragments.size.with_noun("fragment", "fragments")}"
    data-tip="{list_volumes(fragments)} mm³. Press to visit each in turn."
    on.click={visit_next()}
  >
    "{fragments.size}"
  </button>
}

fn list_volumes(fragments: [Fragment]) -> Text {
  listed = fragments[..min(fragments.size, 6)].map(fragment => fragment.volume.with_commas())
  listed.join(" + ") + if fragments.size > listed.size { " + …" } else { "" }
}

view Contacts(found: BoneReport) {
  if found.contacts.is_empty() { <span class="muted">"none"</span> }
  <span class="contacts">
    for contact in found.contacts key contact.other {
      description = "Touches {contact.other.title} over {contact.area.with_commas()} mm²"
      <span class="contact" role="img" tabindex="0" aria-label={description} data-tip={description}>
        <Swatch label={contact.other}/>{contact.other.title}
      </span>
    }
  </span>
}

pub view TallyBar(tally: Tally) {
  <svg
    class="tally-bar"
    viewBox="0 0 {tally.block_size} 1"
    preserveAspectRatio="none"
    aria-hidden="true"
  >
    for label in Label.all {
      color = color_of(label)
      <rect
        x={Label.all[Int(label) + 1..].sum(other => tally.count(other))}
        width={tally.count(label)}
        height="1"
        fill="rgb({color.red} {color.green} {color.blue})"
      />
    }
  </svg>
  <p class="tally">
    "{tally.bone_count().with_commas()} bone + {tally.count(:rock).with_commas()} rock + "
    "{tally.count(:unlabeled).with_commas()} unlabeled = {tally.block_size.with_commas()} cells"
  </p>
}
