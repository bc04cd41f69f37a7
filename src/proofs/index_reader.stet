// Why reading a file's parts in shares, on several cores, reads each one once and in order.
part of index_reader

spec fn are_read(parts: [Part], extents: [Extent], contents: [u8]) -> Bool {
  parts.size == extents.size and every at, extent in extents {
    parts[at].checksum == extent.checksum
      and (extent.at + extent.size > contents.size
        or parts[at].bytes == contents[extent.at..extent.at + extent.size])
  }
}

// Which part this is. No two begin at the same place, since none is empty.
spec fn Saved.number_of(self, extent: Extent) -> Int? {
  range_list(0, @index.parts.size).find_where(at => @index.has_extent(at, extent))
}

spec fn Saved.has_all(self, extents: [Extent]) -> Bool {
  every extent in extents { @number_of(extent) is not none }
}

spec fn Saved.pilots_at(self, extent: Extent) -> List<Logged> {
  at = @number_of(extent) else return []
  @logged[min(16 * at, @logged.size)..min(16 * at + 16, @logged.size)]
}

spec fn answer_from(saved: Saved, extents: [Extent], question: Question) -> [u8] {
  extents.flat_map(extent => question.right_answer(saved.pilots_at(extent)))
}

proof fn extent_has_its_pilots(saved: Saved, extent: Extent) {
  require saved.is_sound(), saved.number_of(extent) is not none
  claim extent.at + extent.size <= saved.contents.size
    and index_file.is_part_of(
      saved.contents[extent.at..extent.at + extent.size],
      extent.checksum,
      saved.pilots_at(extent),
    )
}

proof fn extents_are_numbered(saved: Saved, extents: [Extent]) {
  require saved.is_sound(), saved.index.has_extents(extents)
  claim every at, extent in extents { saved.number_of(extent) == at }
}

proof fn first_parts_answer(saved: Saved, extents: [Extent], question: Question, count: Int) {
  require saved.is_sound(), saved.index.has_extents(extents), 0 <= count <= extents.size

  spec logged = saved.logged
  claim answer_from(saved, extents[..count], question)
    == question.right_answer(logged[..min(16 * count, logged.size)])

  if count > 0 {
    first_parts_answer(saved, extents, question, count - 1)
    extents_are_numbered(saved, extents)
  }
}
