// Saves a large file from all the cores at once, as safely as `io.save_with` does from one.
import cores
import file_changes { SaveOptions }
import file_details
import io
import system { Disk, FileId }

// A core takes this many pieces at a time.
const pieces_per_share = 16

// The disk only starts work at a sync, so one is made after every so many shares. The other cores
// write meanwhile, and little is left for the sync at the end.
const shares_per_sync = 16

// Returns the folder and name of an ordinary file, or of one that doesn't exist yet.
fn plain_place(path: Path) -> (io.Folder, Text)? {
  found = io.stat_no_follow(path) catch _ { return none }
  if found is some(stat) and stat.kind != :file { return none }

  // "take.wav/" names nothing, and mustn't be taken for "take.wav".
  name = system.decode_file_name((try path.name()).bytes)
  if not path.display().ends_with(name) { return none }

  :ok(handle) = Disk.open_to_change(:path(path)) else return none
  folder = file_details.folder_of(io.File.of(handle, "")) catch _ { return none }
  (folder, name)
}

// A failure while making a piece, which has to keep the name of its own file.
data NotMade { error: io.Error }

fn fill(
  draft: FileId,
  size: Size,
  piece_size: Int,
  make: concurrent fn(Int, Int, edit List<u8>) -> Size fails io.Error,
) {
  share_size = pieces_per_share * piece_size

  // This only saves time, and a disk that's too full says so again at a write.
  if size > share_size { _ = Disk.reserve(draft, 0, size) }

  _ = cores.map(List.filled_by(size.ceil_div(share_size), share => share), share => {
    var buffer = List<u8>()
    for start in share * share_size..min((share + 1) * share_size, size) by piece_size {
      end = min(start + piece_size, size)
      at = make(start, end, edit buffer) catch error { fail NotMade { error } }
      if Disk.write_at(draft, start, buffer[at..][..end - start]) is :failed(reason) { fail reason }
    }

    if (share + 1) % shares_per_sync == 0 and Disk.sync(draft, false) is :failed(reason) {
      fail reason
    }
  })
}

// Saves a file of `size` bytes, in pieces of `piece_size` and then what's left. `make(start, end,
// edit buffer)` puts that piece somewhere in the buffer, and returns where.
pub fn save(
  path: Path,
  size: Size,
  piece_size: Int,
  make: concurrent fn(Int, Int, edit List<u8>) -> Size fails io.Error,
) {
  // The library knows what to do with a link or a device, and what to say about a wrong path. It's
  // also quicker on one core, which would have to stop writing at each sync.
  place = if cores.count() > 1 { plain_place(path) } else { none }
  some((folder, name)) = place else {
    var buffer = List<u8>()
    io.save_with(
      path,
      add => for start in 0..size by piece_size {
        end = min(start + piece_size, size)
        at = make(start, end, edit buffer)
        add(buffer[at..][..end - start])
      },
    )

    return
  }

  file_changes.with_uncommitted_file_in(folder, name, SaveOptions { mode: 0o666 }, pending => {
    fill(pending.file, size, piece_size, make)
    pending.commit()
  }) catch e {
    match e {
      NotMade(failure) => fail failure.error
      io.Error(error) => fail io.error(path, error.reason)
      system.FsError(reason) => fail io.error(path, reason)
    }
  }
}
