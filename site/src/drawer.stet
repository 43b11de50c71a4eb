// Each specimen's strokes and locks are a file of their own in the browser, which outlasts a crash.
import browser
import json { Json }
import page
import ./locks { Lock }
import ./old_notebook { Found }
import ./scan { Specimen, shape }
import ./strokes { Stroke }
import ./work { Work }

pub const folder = "strokes/"

pub data Saved is Json { strokes: List<Stroke>, locks: List<Lock> = [] }

// The browser's files are behind a port so that a test can make them slow, or change them unheard.
pub port Drawer {
  get(key: Str) within forever -> found(List<u8>) | missing | refused
  put(key: Str, bytes: [u8]) keeps within forever -> stored | refused
}

pub data BrowserDrawer {}

pub BrowserDrawer is Drawer {
  fn get(self, key: Str) -> Drawer.get {
    match await Storage.get_file(key) {
      :found(file) => :found(await Files.read_bytes(file) else return :refused)
      :missing => :missing
      :failed(_) => :refused
    }
  }

  fn put(self, key: Str, bytes: [u8]) -> Drawer.put {
    file = Files.from_bytes("strokes.json", "application/json", bytes)
    if await Storage.set_file(key, file) { :stored } else { :refused }
  }
}

// A damaged specimen starts empty. `unread` has its file's bytes, which mustn't be lost.
pub data Reading { work: Work = Work {}, is_damaged: Bool = false, unread: List<u8>? = none }

// Gives none if the browser won't say what it has.
pub fn read(specimen: Specimen) -> Reading? {
  match await Drawer.get("{folder}{specimen}") {
    :found(bytes) => Reading {
      work: work_in(bytes) else return Reading { is_damaged: true, unread: bytes },
    }
    :missing => match old_notebook.strokes_on(
      specimen,
      old_text(),
      Storage.get(:local, "notebook.unread"),
    ) {
      :sound(strokes) => Reading { work: Work { strokes } }
      :damaged => Reading { is_damaged: true }
    }
    else => none
  }
}

fn work_in(bytes: [u8]) -> Work? {
  saved = json.decode_saved<Saved>(bytes) catch _ { return none }
  found = Work { strokes: saved.strokes, locks: saved.locks }
  if found.is_sound(shape) { found } else { none }
}

// What an earlier page saved. It's never changed, so there's no move that could be cut short.
pub fn old_text() -> Text? { Storage.get(:local, "notebook") }

// Returns whether the work is on disk.
pub fn write(specimen: Specimen, next: Work, over: Reading) -> Bool {
  if over.unread is some(bytes) {
    if await Drawer.put("unread/{specimen}/{page.uuid()}", bytes) is not :stored { return false }
  }

  saved = Saved { strokes: next.strokes, locks: next.locks }
  await Drawer.put("{folder}{specimen}", json.encode(saved)) is :stored
}

// Keeps other tabs off a specimen until the work is done. A page that's served by plain http has no
// locks, and has to do without.
pub fn exclusively(specimen: Specimen, work: fn()) {
  if not window.is_secure_context { return await work() }
  _ = await navigator.locks.request("{folder}{specimen}", _ => await work()) catch _ {
    return await work()
  }
}
