// C99's rules for integers, for proofs. They're stricter than C: a step fails if it wraps or a
// conversion changes a value, even where C allows that.
import ./device { Width }
import ./lookup { Storage }

pub data OutOfRange {}

pub spec data CType { bits: Width, is_signed: Bool }

pub spec data Value { number: Int, type: CType }

// The size of int decides the type that each step is done in. A long has at least 32 bits.
pub spec data Compiler { int_bits: Width } where int_bits is 16 | 32

pub spec fn of_storage(storage: Storage) -> CType {
  bits = match storage.bytes {
    1 => 8
    2 => 16
    else => 32
  }

  CType { bits, is_signed: storage.lowest < 0 }
}

pub spec fn CType.holds(self, number: Int) -> Bool {
  if @is_signed {
    -(1 << (@bits - 1)) <= number < 1 << (@bits - 1)
  } else {
    0 <= number < 1 << @bits
  }
}

pub spec fn CType.make(self, number: Int) -> Value fails OutOfRange {
  if not @holds(number) { fail OutOfRange {} }
  Value { number, type: self }
}

// An assignment and a return convert as a cast does.
pub spec fn Value.cast(self, type: CType) -> Value fails OutOfRange { type.make(@number) }

// A constant is an int if it fits, and otherwise the first of a long and a long long that does.
pub spec fn Compiler.literal(self, number: Int) -> Value fails OutOfRange {
  @constant(number, true)
}

pub spec fn Compiler.unsigned_literal(self, number: Int) -> Value fails OutOfRange {
  @constant(number, false)
}

spec fn Compiler.constant(self, number: Int, is_signed: Bool) -> Value fails OutOfRange {
  int = CType { bits: @int_bits, is_signed }
  (long, long_long) = (CType { bits: 32, is_signed }, CType { bits: 64, is_signed })
  (if int.holds(number) { int } else if long.holds(number) { long } else { long_long }).make(number)
}

pub spec fn Compiler.promoted(self, type: CType) -> CType {
  if type.bits < @int_bits { CType { bits: @int_bits, is_signed: true } } else { type }
}

// The type that both operands are converted to: the wider, or of two as wide, the unsigned one.
pub spec fn Compiler.common_type(self, a: Value, b: Value) -> CType fails OutOfRange {
  (first, second) = (@promoted(a.type), @promoted(b.type))
  is_first = first.bits > second.bits or (first.bits == second.bits and not first.is_signed)
  type = if is_first { first } else { second }
  if not (type.holds(a.number) and type.holds(b.number)) { fail OutOfRange {} }
  type
}

pub spec fn Compiler.is_less(self, a: Value, b: Value) -> Bool fails OutOfRange {
  type = @common_type(a, b)
  a.cast(type).number < b.cast(type).number
}

pub spec fn Compiler.negate(self, a: Value) -> Value fails OutOfRange {
  @promoted(a.type).make(-a.number)
}

pub spec fn Compiler.add(self, a: Value, b: Value) -> Value fails OutOfRange {
  @common_type(a, b).make(a.number + b.number)
}

pub spec fn Compiler.subtract(self, a: Value, b: Value) -> Value fails OutOfRange {
  @common_type(a, b).make(a.number - b.number)
}

pub spec fn Compiler.multiply(self, a: Value, b: Value) -> Value fails OutOfRange {
  @common_type(a, b).make(a.number * b.number)
}

pub spec fn Compiler.bit_and(self, a: Value, b: Value) -> Value fails OutOfRange {
  @common_type(a, b).make(a.number & b.number)
}

pub spec fn Compiler.shift_left(self, a: Value, count: Value) -> Value fails OutOfRange {
  type = @promoted(a.type)
  if a.number < 0 or not (0 <= count.number < type.bits) { fail OutOfRange {} }
  type.make(a.number << count.number)
}

// C leaves a negative number's result to the compiler. The printed C says that it has to round
// down.
pub spec fn Compiler.shift_right(self, a: Value, count: Value) -> Value fails OutOfRange {
  type = @promoted(a.type)
  if not (0 <= count.number < type.bits) { fail OutOfRange {} }
  type.make(a.number >> count.number)
}
