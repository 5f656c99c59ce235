// Saves a large file from all the cores at once, as safely as `io.save_with` does from one.
import cores
import file_changes { PendingFile, SaveOptions }
import file_details
import io
import system { Disk, FileId }

pub type PieceSize = Int where it > 0

// A core takes this many pieces at a time.
const pieces_per_share = 16

// The disk only starts work at a sync, so one is made after every so many shares. The other cores
// write meanwhile, and little is left for the sync at the end.
const shares_per_sync = 16

// Returns the folder and name of an ordinary file, or of one that doesn't exist yet.
fn plain_place(path: Path) -> (io.Folder, Text)? {
  claim never uses files except [files.read, Disk.open_to_change, file_details.folder_of]

  // The folder is the one that the system opened for this path, and the name is how the path ends.
  claim before Disk.open_to_change(place) { place is :path(opened) and opened == path }
  claim if result is some((folder, _)) {
    any file_details.folder_of(file) returned found {
      identical(found, folder)
        and any Disk.open_to_change(_) returned :ok(handle) { identical(file.handle, handle) }
    }
  }

  claim if result is some((_, name)) {
    path.name() is some(last)
      and name == system.decode_file_name(last.bytes)
      and path.display().ends_with(name)
  }

  found = io.stat_no_follow(path) catch _ { return none }
  if found is some(stat) and stat.kind != :file { return none }

  // "take.wav/" names nothing, and mustn't be taken for "take.wav".
  name = system.decode_file_name((try path.name()).bytes)
  if not path.display().ends_with(name) { return none }

  :ok(handle) = Disk.open_to_change(:path(path)) else return none
  folder = file_details.folder_of(io.File.of(handle, "")) catch _ { return none }
  (folder, name)
}

// A failure while making a piece, which has to keep the name of its own file.
data NotMade { error: io.Error }

fn write_piece(draft: FileId, start: Int, bytes: [u8]) {
  claim before Disk.write_at(file, at, written) {
    file == draft and at == start and written == bytes
  }

  claim if succeeds { Disk.write_at returned :done }

  if Disk.write_at(draft, start, bytes) is :failed(reason) { fail reason }
}

// Whether every byte from `start` up to `end` has been written.
spec fn is_written(start: Int, end: Int) -> Bool {
  every at in start..end {
    any write_piece(_, first, bytes) returned _ { first <= at < first + bytes.size }
  }
}

// Writes the bytes from `from` up to `to`, a piece at a time.
fn fill_share(
  draft: FileId,
  from: Int,
  to: Int,
  piece_size: PieceSize,
  make: concurrent fn(Int, Int, edit List<u8>) -> Size fails io.Error,
) {
  claim before write_piece(file, at, bytes) { file == draft and at + bytes.size <= to }
  claim if succeeds { is_written(from, to) }

  var buffer = List<u8>(), start = from
  while start < to {
    end = min(start + piece_size, to)
    at = make(start, end, edit buffer) catch error { fail NotMade { error } }
    write_piece(draft, start, buffer[at..][..end - start])
    start = end
  }
}

// Fills the draft, and then gives it its name.
fn complete(
  pending: PendingFile,
  size: Size,
  piece_size: PieceSize,
  make: concurrent fn(Int, Int, edit List<u8>) -> Size fails io.Error,
) {
  claim never uses files except [
    files.read,
    Disk.reserve,
    write_piece,
    Disk.sync,
    PendingFile.commit,
  ]

  // Only the draft changes, and it never grows past its size.
  claim before Disk.reserve(file, at, count) { file == pending.file and at + count <= size }
  claim before write_piece(file, at, bytes) {
    file == pending.file and at + bytes.size <= size and PendingFile.commit never called
  }

  // It only gets its name when every byte is in it, and never after the disk has failed.
  claim before PendingFile.commit(_) { is_written(0, size) }
  claim before PendingFile.commit(_) {
    every Disk.sync(_, _) returned outcome { outcome is :done }
  }

  claim if succeeds { PendingFile.commit returned _ }

  (draft, share_size) = (pending.file, pieces_per_share * piece_size)

  // This only saves time, and a disk that's too full says so again at a write.
  if size > share_size { _ = Disk.reserve(draft, 0, size) }

  _ = cores.map(List.filled_by(size.ceil_div(share_size), share => share), share => {
    fill_share(draft, share * share_size, min((share + 1) * share_size, size), piece_size, make)
    if (share + 1) % shares_per_sync == 0 and Disk.sync(draft, false) is :failed(reason) {
      fail reason
    }
  })

  // Every share was filled, and each byte is in one of them.
  prove every share in 0..size.ceil_div(share_size) {
    fill_share(from: share * share_size, to: min((share + 1) * share_size, size)) returned _
  }

  prove every fill_share(_, from, to, _, _) returned _ { is_written(from, to) }
  prove every at in 0..size {
    any fill_share(_, from, to, _, _) returned _ { from <= at < to }
  } by {
    share = at / share_size
    prove 0 <= share < size.ceil_div(share_size)
    prove fill_share(from: share * share_size, to: min((share + 1) * share_size, size)) returned _
  }

  pending.commit()
}

// A claim can't name the calls of `add`, so they're made through this.
fn add_piece(add: fn([u8]) fails io.Error, _start: Int, bytes: [u8]) { add(bytes) }

// Whether the pieces that have been added so far end there.
spec fn is_added_up_to(end: Int) -> Bool {
  (end == 0 and add_piece never called)
    or (last add_piece(_, start, bytes) returned _ and start + bytes.size == end)
}

fn add_in_order(
  add: fn([u8]) fails io.Error,
  size: Size,
  piece_size: PieceSize,
  make: concurrent fn(Int, Int, edit List<u8>) -> Size fails io.Error,
) {
  claim before add_piece(_, start, _) { is_added_up_to(start) }
  claim if succeeds { is_added_up_to(size) }

  var buffer = List<u8>(), start = 0
  while start < size {
    invariant start <= size and is_added_up_to(start)

    end = min(start + piece_size, size)
    at = make(start, end, edit buffer)
    add_piece(add, start, buffer[at..][..end - start])
    start = end
  }
}

// Saves a file of `size` bytes, in pieces of `piece_size` and then what's left. `make(start, end,
// edit buffer)` puts that piece somewhere in the buffer, and returns where.
pub fn save(
  path: Path,
  size: Size,
  piece_size: PieceSize,
  make: concurrent fn(Int, Int, edit List<u8>) -> Size fails io.Error,
) {
  claim never uses files except [
    files.read,
    io.save_with,
    plain_place,
    file_changes.with_uncommitted_file_in,
    complete,
  ]

  // Either way, the one file that's replaced is the one at `path`.
  claim before io.save_with(to, _, _) { to == path }
  claim before file_changes.with_uncommitted_file_in(folder, name, _, _) {
    any plain_place(asked) returned some(place) {
      asked == path and identical(place.0, folder) and place.1 == name
    }
  }

  // It's replaced by one of the whole size.
  claim before add_in_order(_, whole, _, _) { whole == size }
  claim before complete(_, whole, _, _) { whole == size }
  claim if succeeds { add_in_order returned _ or complete returned _ }

  // The library knows what to do with a link or a device, and what to say about a wrong path. It's
  // also quicker on one core, which would have to stop writing at each sync.
  place = if cores.count() > 1 { plain_place(path) } else { none }
  some((folder, name)) = place else {
    io.save_with(path, add => add_in_order(add, size, piece_size, make))
    return
  }

  file_changes.with_uncommitted_file_in(folder, name, SaveOptions { mode: 0o666 }, pending => {
    complete(pending, size, piece_size, make)
  }) catch e {
    match e {
      NotMade(failure) => fail failure.error
      io.Error(error) => fail io.error(path, error.reason)
      system.FsError(reason) => fail io.error(path, reason)
    }
  }
}
