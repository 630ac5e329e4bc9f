// The one file that the browser keeps, and whose work in it is newest.
//
// The file's name is a *stamp*. New work gets a new stamp, and playing on keeps the same one. So a
// page can tell whether what's kept has work that it never had.
import browser
import codec

pub const key = "film"

// The stamp is kept here as well, for when the browser can't hand over the file.
const spare_stamp_key = "stamp"

// The stamp of a film that has only played. A film that was kept before there were stamps has it
// too.
const no_work = "film"

// The stamps of all the work that this page has had, with the latest last.
var stamps: List<Text> = [no_work]

// A write is `outdated`, and changes nothing, if the file has work that this page never had.
pub type Outcome = written | failed | outdated

// Code that runs under a lock can't return anything, so it leaves its outcome here.
var outcome = Outcome.failed

// This is empty if nothing is kept, and none if the browser can't hand over what is. Either way,
// the page may now write over the work that's there.
pub fn read() -> List<u8>? {
  stored = await Storage.get_file(key)
  @stamps.push(stamp_of(stored))
  match stored {
    :found(file) => await Files.read_bytes(file)
    :missing => some(List<u8>())
    :failed(_) => none
  }
}

fn stamp_of(stored: Storage.get_file) -> Text {
  match stored {
    :found(file) => Files.name(file)
    :missing => no_work
    :failed(_) => Storage.get(:local, spare_stamp_key) else no_work
  }
}

// Says that what's written from now on has new work in it.
pub fn stamp_new_work() { @stamps.push(codec.hex(Random.bytes(16))) }

// The lock stops another page from keeping its work between this one's look and its write.
pub fn write(contents: [u8]) -> Outcome {
  _ = await navigator.locks.request(key, _ => {
    @outcome = await look_and_write(contents)
  }) catch _ {
    return :failed
  }

  @outcome
}

fn look_and_write(contents: [u8]) -> Outcome {
  claim before Storage.set_file(_, _) { last has_had_kept_work() returned true }

  if not await has_had_kept_work() { return :outdated }
  stamp = @stamps[@stamps.size - 1]
  _ = Storage.set(:local, spare_stamp_key, stamp)
  file = Files.from_bytes(stamp, "application/octet-stream", contents)
  if await Storage.set_file(key, file) { :written } else { :failed }
}

fn has_had_kept_work() -> Bool {
  stamp = stamp_of(await Storage.get_file(key))
  @stamps.has(stamp)
}
