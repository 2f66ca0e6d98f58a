// The store's files. Each capture has a folder, with a file `index` and a folder `chunks`.
//
// A change saves its new chunks beside the old ones, and takes effect when it saves the index. Only
// then are the old chunks removed. Changes take turns by a lock on the capture's folder. Readers
// share a lock on `chunks`, which a change only needs in order to remove files, so reading goes on
// during a long ingest. If the readers take too long, the files are left for the next change.
pub module

import file_trees
import io
import index/index_file
import index/tiling { Entry, Index, Section }
import waveform/edges { Edge }
import ./cutting { Chunk, Samples }
import ./encoding

const name_characters =
  ascii_set_where(c => c is 'a'..='z' | 'A'..='Z' | '0'..='9' | '_' | '-' | '.')

pub fn is_name(text: Str) -> Bool {
  not text.is_empty() and not text.starts_with(".") and text.bytes.all(c => name_characters.has(c))
}

pub type Name = Text
  where is_name(it), "can only have letters, digits, _, - and dots, and can't start with a dot"

pub type Problem = no_capture(Text) | damaged(path: Text) | missing(path: Text)

Problem is Shown {
  fn text(self) -> LogLine {
    match self {
      :no_capture(name) => "the store has no capture named {name}"
      :damaged(path) => "{path} is damaged"
      :missing(path) => "{path} is missing"
    }
  }
}

const index_name = "index"
const chunks_name = "chunks"
const wait_for_readers = 5s

// A capture's folder, which is only lent out while its lock is held.
pub type Capture { name: Text, folder: io.Folder, chunks: io.Folder }

fn Capture.of(name: Str, take folder: io.Folder) -> Capture {
  chunks = folder.subfolder(chunks_name)
  Capture { name, folder, chunks }
}

// Returns the names in the store that may be captures, in order. Reading one tells whether it is.
pub fn possible_names(store: Path) -> List<Name> {
  io.list_names(store).filter_map(name => Name.of(name))
}

// A folder has no index until its first ingest has finished.
fn check_exists(store: Path, name: Name) {
  if io.stat("{store}/{name}")?.kind != :folder or not io.exists("{store}/{name}/{index_name}") {
    fail Problem.no_capture(name)
  }
}

// Lends a capture and its index to `use`, and returns its result. No chunk that the index lists is
// removed meanwhile.
pub fn read<T: Owned, E>(store: Path, name: Name, use: fn(Capture, Index) -> T fails E) -> T {
  check_exists(store, name)
  capture = Capture.of(name, io.Folder.open_to_read("{store}/{name}"))
  _reading = capture.chunks.lock(shared: true)
  use(capture, capture.index())
}

// Makes or replaces a capture, all or nothing. `build` saves the chunks, and returns their index.
pub fn write<E>(store: Path, name: Name, build: fn(Capture) -> Index fails E) -> Index {
  change(store, name, _ => (), (capture, _) => build(capture))
}

// The same, for a change that's made from the stored chunks. `build` is also given their index.
//
// The capture has to exist, and so does every chunk that its index lists. If one is missing, the
// index may be an old one, and the files that it doesn't list may be the only copy of the samples.
pub fn rewrite<E>(store: Path, name: Name, build: fn(Capture, Index) -> Index fails E) -> Index {
  check_exists(store, name)
  change(store, name, folder => read_index_and_find_chunks(name, folder), build)
}

// Every change goes through here. Once it has its turn, `inspect` sees the capture's folder before
// anything is made in it, and may refuse. `build` is given what it found, saves any new chunks, and
// returns the index that is to replace the old one.
fn change<T: Owned, E>(
  store: Path,
  name: Name,
  inspect: fn(io.Folder) -> T fails E,
  build: fn(Capture, T) -> Index fails E,
) -> Index {
  // The index is saved once, and it's the one that's returned.
  claim if succeeds { save_index(index: result) returned _ }
  claim save_index.calls.size <= 1

  // No file is removed while the index may list it. Before a new index is saved, that's any file
  // that was already there.
  claim before io.Folder.remove(_, removed) {
    (any save_index(_, index) returned _ {
      every entry in index.chunks { encoding.file_name(entry) != removed }
    }) or (not save_index called and any files_so_far(_) returned names { not names.has(removed) })
  }

  // While it holds a lock, it never waits long for another, whose holder may be waiting for it.
  claim before io.Folder.lock(_, wait, _) { wait <= 10s or io.Folder.lock never returned _ }

  claim never uses files except [
    files.read,
    io.make_folders,
    io.Folder.open_or_create,
    io.Folder.make_folders,
    io.Folder.lock,
    io.Folder.sync,
    io.Folder.remove,
    save_index,
    Capture.save_chunk,
  ]

  // This syncs the store's own name, in case an earlier run made it and then failed.
  io.make_folders(store)
  folder = io.Folder.open_or_create("{store}/{name}")
  _changing = folder.lock()
  found = inspect(folder)
  folder.make_folders(chunks_name)
  capture = Capture.of(name, folder)

  files_before = files_so_far(capture)
  index = build(capture, found) catch e {
    // No index has listed the new files, so no reader has to be waited for. If they can't be
    // removed now, the next change does it, and the first failure is the one to report.
    capture.remove_files(capture.files_other_than(files_before)) catch _ {}
    fail e
  }

  save_index(capture, index)

  unused = capture.files_other_than(Set.of(index.chunks.map(encoding.file_name)))
  if not unused.is_empty() { capture.remove_unless_being_read(unused) }
  index
}

fn read_index_and_find_chunks(name: Str, folder: io.Folder) -> Index {
  claim if succeeds { found_chunks_of(result) }

  index = read_index(name, folder)
  for at, entry in index.chunks {
    invariant every earlier in 0..at { found_chunk(folder.name, index.chunks[earlier]) }

    path = path_of(entry)
    if folder.stat(path)?.kind != :file { fail Problem.missing(folder.name_of(path)) }
  }

  index
}

fn path_of(entry: Entry) -> Text { "{chunks_name}/{encoding.file_name(entry)}" }

// This index has been read, and each chunk that it lists was then a file in that capture's folder.
pub spec fn found_chunks_of(index: Index) -> Bool {
  any read_index(_, folder) returned stored {
    stored == index and every entry in index.chunks { found_chunk(folder.name, entry) }
  }
}

pub spec fn found_listed_chunks() -> Bool {
  any read_index(_, _) returned index { found_chunks_of(index) }
}

spec fn found_chunk(folder_name: Str, entry: Entry) -> Bool {
  any io.Folder.stat(folder, path) returned found {
    folder.name == folder_name and path == path_of(entry) and found?.kind == :file
  }
}

fn files_so_far(capture: Capture) -> Set<Text> {
  claim if succeeds {
    any io.Folder.list_names(folder) returned names {
      folder.name == capture.chunks.name and every name in names { result.has(name) }
    }
  }

  Set.of(capture.chunks.list_names())
}

fn save_index(capture: Capture, index: Index) {
  claim if succeeds {
    any io.Folder.save(folder, name, contents) returned _ {
      folder.name == capture.folder.name
        and name == index_name
        and index_file.decode(contents) == index
    }
  }

  capture.folder.save(index_name, index_file.encode(index))
}

// Leaves out any file that this program didn't make.
fn Capture.files_other_than(self, kept: Set<Text>) -> List<Text> {
  @chunks.list_names().filter(name => {
    (encoding.is_file_name(name) or is_unfinished_chunk(name)) and not kept.has(name)
  })
}

// Until a save has finished, its file is named .NAME.HASH.saving~.
fn is_unfinished_chunk(name: Str) -> Bool {
  (saved_name, _) = name.trim_prefix(".").trim_suffix(".saving~").cut_last('.')
  file_trees.is_unfinished(name) and encoding.is_file_name(saved_name)
}

// A reader may be stalled in a pipe that leads to the next change, so it can't be waited out.
fn Capture.remove_unless_being_read(self, names: [Text]) {
  _no_readers = @chunks.lock(wait: wait_for_readers) catch io.Error { reason: :busy, .. } {
    Log.line("{@name} is being read, so its old chunks stay until its next ingest or compaction")
    return
  }

  @remove_files(names)
}

fn Capture.remove_files(self, names: [Text]) {
  for name in names { @chunks.remove(name, durable: false) }
  @chunks.sync()
}

pub fn Capture.index(self) -> Index { read_index(@name, @folder) }

fn read_index(name: Str, folder: io.Folder) -> Index {
  contents = folder.read(index_name) catch io.Error { reason: :missing, .. } {
    fail Problem.no_capture(name)
  }

  index_file.decode(contents) else fail Problem.damaged(folder.name_of(index_name))
}

// A proof can't know what a disk does, so the claims on reading suppose this: that every read of
// the entry's file has given the bytes that `save_chunk` writes for this chunk.
pub spec fn Capture.holds(self, entry: Entry, chunk: Chunk) -> Bool {
  any contents: List<u8> {
    encoding.spells(contents, entry, chunk)
      and io.holds(@chunks.name_of(encoding.file_name(entry)), contents)
  }
}

pub spec fn Capture.holds_all(self, entries: [Entry], chunks: [Chunk]) -> Bool {
  entries.size == chunks.size and every at, entry in entries { @holds(entry, chunks[at]) }
}

pub fn Capture.save_chunk(self, chunk: Chunk) -> Entry {
  proved require cutting.is_sound(chunk)
  claim if succeeds {
    any io.Folder.save(folder, name, contents) returned _ {
      folder.name == @chunks.name
        and name == encoding.file_name(result)
        and encoding.spells(contents, result, chunk)
    }
  }

  claim if succeeds { encoding.is_entry_of(result, chunk) }

  encoded = encoding.encode(chunk)
  @chunks.save(encoding.file_name(encoded.entry), encoded.contents)
  encoded.entry
}

pub fn Capture.read_chunk(self, entry: Entry) -> Chunk {
  claim never uses files except [files.read]
  claim every chunk: Chunk {
    if @holds(entry, chunk) { fails io.Error or (succeeds and result == chunk) }
  }

  claim if succeeds { cutting.is_sound(result) }
  claim if succeeds {
    result.span == entry.span and result.edges.size == entry.edges.size
  }

  var found = List<List<Edge>>()
  for signal in 0..entry.edges.size { found.push(@read_edges(entry, signal)) }
  Chunk { span: entry.span, samples: @read_samples(entry), edges: found }
}

pub fn Capture.read_edges(self, entry: Entry, signal: Size) -> List<Edge> {
  require signal < entry.edges.size
  claim if succeeds {
    result.size == entry.edges[signal].count and edges.are_sound(result, entry.span)
  }

  claim never uses files except [files.read]
  claim every chunk: Chunk {
    if @holds(entry, chunk) {
      fails io.Error or (succeeds and result == chunk.edges[signal])
    }
  }

  section = entry.edges[signal]
  contents = @read_section(entry, encoding.section_offset(entry, signal), section)
  encoding.decode_edges(entry.span, section, contents) else fail @damage(entry)
}

pub fn Capture.read_samples(self, entry: Entry) -> Samples {
  claim never uses files except [files.read]
  claim every chunk: Chunk {
    if @holds(entry, chunk) { fails io.Error or (succeeds and result == chunk.samples) }
  }

  contents = @read_section(entry, encoding.section_offset(entry, entry.edges.size), entry.samples)
  encoding.decode_samples(entry, contents) else fail @damage(entry)
}

fn Capture.read_section(self, entry: Entry, offset: Int, section: Section) -> List<u8> {
  file = @chunks.open(encoding.file_name(entry))
  if offset > file.size() - section.size { fail @damage(entry) }
  file.read_exact(offset, section.size) else fail @damage(entry)
}

internal fn Capture.damage(self, entry: Entry) -> Problem {
  :damaged(@chunks.name_of(encoding.file_name(entry)))
}
