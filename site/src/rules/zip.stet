// Writes a ZIP archive whose files are stored without compression (PKWARE's APPNOTE, section 4).
import crc

const format_version = 20
const has_utf8_names = 0x0800
const stored = 0

// Every file is dated 1980-01-01, so the same tests always make the same archive.
const date = 0x0021

pub data Member { path: Text, contents: Text }

// What an unzipper finds, starting from the record at the end: a directory of just these members.
pub spec fn has_just(archive: [u8], members: [Member]) -> Bool {
  end = archive.size - 22
  archive.le32(end) == 0x06054b50
    and archive.le16(end + 8) == members.size
    and archive.le16(end + 10) == members.size
    and archive.le32(end + 12) == directory_size(members)
    and archive.le32(end + 16) is some(start)
    and start + directory_size(members) == end
    and lists(archive[start..end], members, archive[..start])
}

spec fn directory_size(members: [Member]) -> Int { members.sum(member => 46 + member.path.size) }

spec fn files_size(members: [Member]) -> Int {
  members.sum(member => 30 + member.path.size + member.contents.size)
}

// Each member has its entry in the directory, which points to its file.
spec fn lists(directory: [u8], members: [Member], files: [u8]) -> Bool {
  every i, member in members {
    points_to(directory, directory_size(members[..i]), member, files)
  }
}

spec fn points_to(directory: [u8], at: Int, member: Member, files: [u8]) -> Bool {
  directory.slice(at, at + 46 + member.path.size) is some(entry)
    and is_entry(entry, member)
    and entry.le32(42) is some(start)
    and files.slice(start, start + 30 + member.path.size + member.contents.size) is some(file)
    and is_file(file, member)
}

spec fn is_entry(entry: [u8], member: Member) -> Bool {
  entry.size >= 46
    and entry.le32(0) == 0x02014b50
    and describes(entry[6..32], member)
    and entry.le16(32) == 0
    and entry[46..] == member.path
}

spec fn is_file(file: [u8], member: Member) -> Bool {
  file.size >= 30
    and file.le32(0) == 0x04034b50
    and describes(file[4..30], member)
    and file[30..] == member.path + member.contents
}

// The file isn't compressed, and has its checksum, its sizes and no extra field.
spec fn describes(details: [u8], member: Member) -> Bool {
  details.size == 26
    and details.le16(4) == 0
    and details.le32(10) == crc.crc32(0, member.contents)
    and details.le32(14) == member.contents.size
    and details.le32(18) == member.contents.size
    and details.le16(22) == member.path.size
    and details.le16(24) == 0
}

// A plain ZIP counts its files in 16 bits, and their bytes in 32.
pub spec fn has_room_for(members: [Member]) -> Bool {
  members.size < 1 << 16
    and (every member in members { member.path.size < 1 << 16 })
    and files_size(members) + directory_size(members) < 1 << 32
}

pub fn write(members: [Member]) -> List<u8>? {
  claim if result is some(archive) { has_just(archive, members) }
  claim if has_room_for(members) { result is not none }

  var archive = List<u8>(), directory = List<u8>()
  for at, member in members {
    invariant directory.size == directory_size(members[..at])
      and lists(directory, members[..at], archive)
    invariant archive.size == files_size(members[..at])

    details = try details_of(member)
    directory.extend(entry_for(member, details, try u32.of(archive.size)))

    archive.put_le32(0x04034b50)
    archive.extend(details)
    archive.extend(member.path)
    archive.extend(member.contents)
  }

  (start, count) = (try u32.of(archive.size), try u16.of(members.size))
  archive.extend(directory)
  archive.put_le32(0x06054b50)
  archive.put_le32(0)  // It's all on one disk.
  archive.put_le16(count)
  archive.put_le16(count)
  archive.put_le32(try u32.of(directory.size))
  archive.put_le32(start)
  archive.put_le16(0)  // There's no comment.
  archive
}

// `start` is where in the archive the member's file is.
fn entry_for(member: Member, details: [u8], start: u32) -> List<u8> {
  proved require describes(details, member)
  claim is_entry(result, member) and result.le32(42) == start

  var entry = List<u8>()
  entry.put_le32(0x02014b50)
  entry.put_le16(format_version)
  entry.extend(details)
  entry.grow_by(10, 0)  // There's no comment, disk number or attributes.
  entry.put_le32(start)
  entry.extend(member.path)
  entry
}

// The fields that a file's own header shares with its entry in the directory.
fn details_of(member: Member) -> List<u8>? {
  claim if result is some(details) { describes(details, member) }

  size = try u32.of(member.contents.size)
  var details = List<u8>()
  details.put_le16(format_version)
  details.put_le16(has_utf8_names)
  details.put_le16(stored)
  details.put_le16(0)  // The time is midnight.
  details.put_le16(date)
  details.put_le32(crc.crc32(0, member.contents))
  details.put_le32(size)
  details.put_le32(size)
  details.put_le16(try u16.of(member.path.size))
  details.put_le16(0)  // There's no extra field.
  details
}
