// Files that a test can change without the page hearing of it, as a frozen tab wouldn't.
import json
import ./drawer { Drawer, Saved }
import ./strokes { Stroke }

pub shared type FakeDrawer { pub files: Map<Text, List<u8>> = Map(), pub is_stalled: Bool = false }

pub FakeDrawer is Drawer {
  fn get(self, key: Str) -> Drawer.get { :found(@files.get(key) else return :missing) }

  fn put(edit self, key: Str, bytes: [u8]) -> Drawer.put {
    if @is_stalled { return :timed_out }
    @files[key] = bytes
    :stored
  }
}

// The strokes that a reload would find on the first specimen.
pub fn in_drawer() -> List<Stroke> {
  :found(bytes) = Drawer.get("strokes/1") else return []
  json.decode<Saved>(bytes).strokes
}

pub fn save_unheard(added: Stroke) {
  expect Drawer.put("strokes/1", json.encode(Saved { strokes: in_drawer() + [added] })) is :stored
}
