// How a block's body is made of its codes and its offsets.

part of block

pub proof fn Header.has_contents(self, bytes: [u8], contents: Contents) {
  require @is_written(bytes, contents)
  claim @describes(contents) and bytes.size == @body_size()
}

proof fn Header.has_one_form(self) {
  require @exception_count <= @size, @style == style_for(@size, @exception_count)
  claim (@has_list() or @has_bitmap()) == (@exception_count > 0)
}

// `coded` is what had been written by the end of the codes.
proof fn Header.parts_join(self, start: Int, coded: [u8], all: [u8], contents: Contents) {
  require @describes(contents),
    @exception_count > 0,
    0 <= start <= coded.size,
    coded.is_prefix_of(all)
  require are_fields(coded[start..], @code_width, contents.ids)
  require not @has_list() or @list().is_written(all[coded.size..], contents.offsets)
  require @has_list() or @bitmap().is_written(all[coded.size..], contents.offsets)
  claim @is_written(all[start..], contents)
}

pub proof fn Header.is_read(self, body: Sound) {
  require @holds(body)
  claim @describes(body.contents) and (@has_list() or @has_bitmap()) == (@exception_count > 0)
  claim has_fields(body.bytes(), @code_width, body.contents.ids)
  claim if @has_list() { @list().holds(body.skip(@offsets_start())) }
  claim if @has_bitmap() { @bitmap().holds(body.skip(@offsets_start())) }

  prove every at, id in body.contents.ids {
    number_at(body.bytes(), at * @code_width, @code_width) == id
  } by {
    bits.field_is_read(body.bytes(), 0, @offsets_start(), @code_width, body.contents.ids, at)
  }
}

proof fn code_is_in_word(body: [u8], width: CodeWidth, run: Int, place: Int) {
  require width <= 8, run >= 0, run * width + 8 <= body.size, 0 <= place < 8

  spec word = body.load_le64(run * width)
  claim bits.lowest(word >> (place * width), width)
    == number_at(body, (8 * run + place) * width, width)
  claim place == 7 or (word >> (place * width)) >> width == word >> ((place + 1) * width)

  low_bits.load_matches(body, run * width)
  low_bits.field_is_number(word, body, 8 * run * width, place * width, width)
}

proof fn Header.is_checked(self, body: [u8], palette_size: Int) {
  spec offsets = body[@offsets_start()..]

  require @exception_count < @size, @style == style_for(@size, @exception_count)
  require @offsets_start() <= body.size, @body_size() <= body.size, @default < palette_size
  require not @has_list()
    or @list().is_written(offsets[..@list().byte_size()], @list().offsets_in(offsets))
  require not @has_bitmap()
    or @bitmap().is_written(offsets[..@bitmap().byte_size()], @bitmap().offsets_in(offsets))
  require every id in @codes_in(body).ids { id < palette_size and id != @default }
  require bits.ends_after(body[..@offsets_start()], @exception_count * @code_width)
  require @codes_in(body).is_commonest(@default)

  claim @is_written(body[..@body_size()], @contents_in(body))
    and @contents_in(body).is_below(palette_size)

  (own, contents) = (body[..@body_size()], @contents_in(body))
  unfold @contents_in(body)

  prove contents.is_valid()
  prove contents.is_below(1 << 16) and contents.is_below(palette_size)
  contents.commonest_ignores_offsets()
  bits.padded_fields_are_written(body, @code_width, contents.ids)
}

pub proof fn Header.body_is_unique(self, a: [u8], b: [u8], contents: Contents) {
  require @is_written(a, contents), @is_written(b, contents)
  claim a == b

  start = @offsets_start()
  bits.fields_are_unique(a[..start], b[..start], @code_width, contents.ids)
  if @has_list() { @list().is_unique(a[start..], b[start..], contents.offsets) }
  if @has_bitmap() {
    @bitmap().is_unique(a[start..], b[start..], contents.offsets)
  }
}

pub proof fn Header.contents_are_unique(self, bytes: [u8], a: Contents, b: Contents) {
  require @is_written(bytes, a), @is_written(bytes, b)
  claim a == b

  start = @offsets_start()
  if @has_list() { @list().set_is_unique(bytes[start..], a.offsets, b.offsets) }
  if @has_bitmap() {
    @bitmap().set_is_unique(bytes[start..], a.offsets, b.offsets)
  }
}

pub proof fn Header.codes_fit(self, bytes: [u8], contents: Contents) {
  require @is_written(bytes, contents)
  claim @exception_count * @code_width <= 8 * bytes.size
}
