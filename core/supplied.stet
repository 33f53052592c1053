// A value as the tree holds it. Keys and a derived table's columns are found by comparing terms, so
// a float is kept as its bits. By `==`, a NaN would differ from itself, and -0 would pass for 0.
import bytes { Bytes }
import ./draft { Value }

pub type Supplied =
  | integer(Int)
  | float_bits(u64)
  | text(Text)
  | boolean(Bool)
  | bytes(List<u8>)
  | time(Moment)

pub Supplied is Bytes

pub fn Supplied.new(take value: Value) -> Supplied {
  claim identical(value_of(result), value)

  match take value {
    :integer(number) => :integer(number)
    :float(number) => :float_bits(number.bits())
    :text(text) => :text(text)
    :boolean(truth) => :boolean(truth)
    :bytes(bytes) => :bytes(bytes)
    :time(moment) => :time(moment)
  }
}

pub fn Supplied.value(self) -> Value {
  claim identical(result, value_of(self))

  match self {
    :integer(number) => :integer(number)
    :float_bits(bits) => :float(F64.from_bits(bits))
    :text(text) => :text(text)
    :boolean(truth) => :boolean(truth)
    :bytes(bytes) => :bytes(bytes)
    :time(moment) => :time(moment)
  }
}

pub spec fn value_of(supplied: Supplied) -> Value {
  match supplied {
    :integer(number) => :integer(number)
    :float_bits(bits) => :float(F64.from_bits(bits))
    :text(text) => :text(text)
    :boolean(truth) => :boolean(truth)
    :bytes(bytes) => :bytes(bytes)
    :time(moment) => :time(moment)
  }
}
