// Reads the files that are dropped or chosen, in Add tests and in Add answers.
import ../rules/intake { Dropped, FileText }

// It's none if the file isn't UTF-8 text.
pub fn read(file: File) -> Dropped? {
  text = try await Files.read_text(file)
  Dropped { name: Files.name(file), contents: try FileText.of(text) }
}
