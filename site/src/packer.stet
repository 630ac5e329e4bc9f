// Packs a film to be kept. That takes as long as several steps, so a worker does it if there's one
// to be had.
import worker
import ./film { Film }
import ./kept

// This leaves time to pack the film on the page instead, and still keep it within 2 seconds.
const longest_packing = 1s

const between_searches = 5s

// It looks for a worker only while it `is_needed`.
pub helper new_packer(is_needed: Bool) {
  var has_worker = false

  // The worker's script may be slow to arrive, or never do, so only this waits for it.
  task find_worker {
    run while is_needed and not @has_worker

    while await worker.run(() => true) is none { await sleep(between_searches) }
    @has_worker = true
  }

  pub fn pack(film: Film, is_paused: Bool) -> List<u8> {
    await pack_in_worker(film, is_paused) else kept.pack(film, is_paused)
  }

  fn pack_in_worker(film: Film, is_paused: Bool) -> List<u8>? {
    if not @has_worker { return none }
    contents = await race(
      () => await worker.run(() => kept.pack(film, is_paused)),
      () => {
        await sleep(longest_packing)
        none
      },
    )

    @has_worker = contents is not none
    contents
  }
}
