// A fixed buffer for the shrunk bytes.
must not panic

pub const capacity = 1 << 16

type Count = Int where 0 <= it <= capacity

pub type Output { buffer: [u8; capacity], pub readonly size: Count }

pub fn Output.new() -> Output { Output { buffer: [0; capacity], size: 0 } }

pub fn Output.bytes(self) -> [u8] { @buffer[..@size] }

pub fn Output.room(self) -> Int { capacity - @size }

pub fn Output.clear(edit self) { @size = 0 }

pub fn Output.push(edit self, byte: u8) {
  require @room() > 0
  claim @bytes() == old @bytes() + [byte]

  @buffer[@size] = byte
  @size += 1
}
