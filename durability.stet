// The words in which claims say what a crash can lose. They get their meaning from `after_crash`,
// which is proved to leave every durable line as it is.
part of region

// Whether the region remembers no other contents for the line than those that a program sees.
pub spec fn Region.is_durable(self, line: Int) -> Bool {
  not @undo.has(line)
    and not @unfenced.covers(line)
    and every overwrite in @overwrites { overwrite.line != line }
}

// Whether the image has what the region has in each of its durable lines.
pub spec fn Region.survives_in(self, image: [u8]) -> Bool {
  image.size == @bytes.size and every at in 0..image.size {
    if @is_durable(at / line_size) { image[at] == @bytes[at] }
  }
}
