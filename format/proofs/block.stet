// How a block's body is made of its codes and its offsets.

part of block

pub proof fn Header.has_contents(self, bytes: [u8], contents: Contents) {
  require @is_written(bytes, contents)
  claim @describes(contents) and bytes.size == @body_size()

  unfold @is_written(bytes, contents)
}

proof fn Header.has_one_form(self) {
  require @exception_count <= @size, @style == style_for(@size, @exception_count)
  claim (@has_list() or @has_bitmap()) == (@exception_count > 0)
}

proof fn Header.is_empty(self, bytes: [u8], contents: Contents) {
  require @describes(contents), @exception_count == 0, bytes.size == 0
  claim @is_written(bytes, contents)

  unfold are_fields(bytes[..0], @code_width, contents.ids)
  unfold @is_written(bytes, contents)
}

// `coded` is what had been written by the end of the codes.
proof fn Header.parts_join(self, start: Int, coded: [u8], all: [u8], contents: Contents) {
  require @describes(contents),
    @exception_count > 0,
    0 <= start <= coded.size,
    coded.is_prefix_of(all)
  require are_fields(coded[start..], @code_width, contents.ids)
  require not @has_list() or @list().is_written(all[coded.size..], contents.offsets)
  require @has_list() or @bitmap().is_written(all[coded.size..], contents.offsets)
  claim @is_written(all[start..], contents)

  @has_one_form()
  unfold are_fields(coded[start..], @code_width, contents.ids)
  if @has_list() {
    unfold @list().is_written(all[coded.size..], contents.offsets)
  }

  prove coded.size == start + @offsets_start()
  prove all[start..][..@offsets_start()] == coded[start..]
  prove all[start..][@offsets_start()..] == all[coded.size..]
  unfold @is_written(all[start..], contents)
}

pub proof fn Header.is_read(self, body: Sound) {
  require @holds(body)
  claim @describes(body.contents) and (@has_list() or @has_bitmap()) == (@exception_count > 0)
  claim has_fields(body.bytes(), @code_width, body.contents.ids)
  claim if @has_list() { @list().holds(body.skip(@offsets_start())) }
  claim if @has_bitmap() { @bitmap().holds(body.skip(@offsets_start())) }

  own = body.first_bytes(@body_size())
  unfold @is_written(own, body.contents)
  @has_one_form()
  prove own[..@offsets_start()] == body.bytes()[0..@offsets_start()]
  prove own[@offsets_start()..]
    == body.skip(@offsets_start()).first_bytes(@body_size() - @offsets_start())
  prove every at, id in body.contents.ids {
    number_at(body.bytes(), at * @code_width, @code_width) == id
  } by {
    bits.field_is_read(body.bytes(), 0, @offsets_start(), @code_width, body.contents.ids, at)
  }
}
