// Writes a ZIP archive whose files are stored without compression (PKWARE's APPNOTE, section 4).
import crc

const format_version = 20
const has_utf8_names = 0x0800
const stored = 0

// Every file is dated 1980-01-01, so the same tests always make the same archive.
const date = 0x0021

pub data Member { path: Text, contents: Text }

// It's none if there are too many files, or they're too large, for a plain ZIP.
pub fn write(members: [Member]) -> List<u8>? {
  var archive = List<u8>(), directory = List<u8>()
  for member in members {
    details = try details_of(member)

    directory.put_le32(0x02014b50)
    directory.put_le16(format_version)
    directory.extend(details)
    directory.grow_by(10, 0)  // There's no comment, disk number or attributes.
    directory.put_le32(try u32.of(archive.size))
    directory.extend(member.path)

    archive.put_le32(0x04034b50)
    archive.extend(details)
    archive.extend(member.path)
    archive.extend(member.contents)
  }

  (start, count) = (try u32.of(archive.size), try u16.of(members.size))
  archive.extend(directory)
  archive.put_le32(0x06054b50)
  archive.put_le32(0)  // It's all on one disk.
  archive.put_le16(count)
  archive.put_le16(count)
  archive.put_le32(try u32.of(directory.size))
  archive.put_le32(start)
  archive.put_le16(0)  // There's no comment.
  archive
}

// The fields that a file's own header shares with its entry in the directory.
fn details_of(member: Member) -> List<u8>? {
  size = try u32.of(member.contents.size)
  var details = List<u8>()
  details.put_le16(format_version)
  details.put_le16(has_utf8_names)
  details.put_le16(stored)
  details.put_le16(0)  // The time is midnight.
  details.put_le16(date)
  details.put_le32(crc.crc32(0, member.contents))
  details.put_le32(size)
  details.put_le32(size)
  details.put_le16(try u16.of(member.path.size))
  details.put_le16(0)  // There's no extra field.
  details
}
