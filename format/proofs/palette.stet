// Why checking a word of codes at once checks each of them.

part of palette

proof fn fields_fill_a_window(width: CodeWidth) {
  require width > 0
  claim field_ones[width].count_ones() == window_width / width
}

proof fn CodeChecker.field_is_checked(self, codes: u64, default: Code, field: Int) {
  require @width > 0, default < @palette_size, 0 <= field < window_width / @width

  spec top = field * @width + @width - 1
  spec code = bits.lowest(codes >> (field * @width), @width)
  claim top < window_width and has_bit(@top_bits, top)
  claim has_bit(@flaws_of(codes, default), top) or (code < @palette_size and code != default)

  (start, lower_bits) = (field * @width, @top_bits - @ones)
  product_fills_fields(@width, field, default)
  product_fills_fields(@width, field, u16((1 << @width) - @palette_size))
  defaults = u64(@ones * u64(default))
  sum_overflows(codes, @to_overflow, lower_bits, start, @width)
  equal_fields_show(codes, defaults, lower_bits, start, @width)
  is_too_large = (codes & @to_overflow)
    | ((codes | @to_overflow) & ((codes & lower_bits) +% (@to_overflow & lower_bits)))
  is_default = ~((((codes ^ defaults) & lower_bits) +% lower_bits) | (codes ^ defaults))
  prove @flaws_of(codes, default) == is_too_large | is_default
  prove has_bit(is_too_large | is_default, top)
    == (has_bit(is_too_large, top) or has_bit(is_default, top)) by bits
  prove field_of(@to_overflow, start, @width) == (1 << @width) - @palette_size
}

spec fn field_of(word: u64, start: Int, width: CodeWidth) -> u64 {
  require 0 <= start < 64

  bits.lowest(word >> start, width)
}

proof fn product_fills_fields(width: CodeWidth, field: Int, value: u16) {
  require width > 0, 0 <= field < window_width / width, value < 1 << width
  claim field * width + width <= window_width and field_ones[width] * value < 1 << window_width

  claim field_of(field_ones[width] * value, field * width, width) == value
}

// Whether a mask has all but the top bit of this field, and no carry can come from the one below.
spec fn masks_field(mask: u64, start: Int, width: CodeWidth) -> Bool {
  width > 0
    and 0 <= start <= window_width - width
    and field_of(mask, start, width) == bits.lowest(u64.max_value(), width - 1)
    and (start == 0 or not has_bit(mask, start - 1))
}

proof fn sum_overflows(a: u64, b: u64, mask: u64, start: Int, width: CodeWidth) {
  require masks_field(mask, start, width)

  spec carries = (a & mask) +% (b & mask)
  claim has_bit((a & b) | ((a | b) & carries), start + width - 1)
    or (field_of(a, start, width) +% field_of(b, start, width)) >> width == 0 by bits
}

proof fn equal_fields_show(a: u64, b: u64, mask: u64, start: Int, width: CodeWidth) {
  require masks_field(mask, start, width)
  claim has_bit(~((((a ^ b) & mask) +% mask) | (a ^ b)), start + width - 1)
    or field_of(a, start, width) != field_of(b, start, width) by bits
}

proof fn CodeChecker.window_is_checked(
  self,
  bytes: [u8],
  codes: u64,
  default: Code,
  done: Int,
  count: Int,
  flaws: u64,
) {
  require @width > 0, default < @palette_size, 0 <= done < count
  require word_matches(codes, bytes, done * @width, 0, window_width)

  spec size = min(count * @width - done * @width, window_width)
  spec found = bits.lowest(@flaws_of(codes, default), size)
  claim if (flaws | found) & @top_bits == 0 { flaws & @top_bits == 0 } by bits
  claim if (flaws | found) & @top_bits == 0 {
    every at in done..min(done + window_width / @width, count) {
      number_at(bytes, at * @width, @width) < @palette_size
        and number_at(bytes, at * @width, @width) != default
    }
  } by {
    prove every at in done..min(done + window_width / @width, count) {
      number_at(bytes, at * @width, @width) < @palette_size
        and number_at(bytes, at * @width, @width) != default
    } by {
      start = (at - done) * @width
      @field_is_checked(codes, default, at - done)
      low_bits.field_is_number(codes, bytes, done * @width, start, @width)
    }
  }
}
