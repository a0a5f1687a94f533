// The lines that a volunteer sends after signing in. README.md describes the protocol.
import ./layout { Layout, Span }

// How long the blocks of one request may take to reach the server.
pub const request_timeout = 10m

pub type Command = have(blocks: Span) | again | next | status

// What a volunteer says about one of the blocks that it was asked for.
pub type Answer = block | blank | lack

pub fn parse_command(line: [u8], layout: Layout) -> Command? {
  match (try line.utf8()).words().list() {
    ["HAVE", first, last] => {
      start = try layout.parse_block(first)
      end = (try layout.parse_block(last)) + 1
      if start < end { :have(Span { start, end }) } else { none }
    }
    ["AGAIN"] => :again
    ["NEXT"] => :next
    ["STATUS"] => :status
    else => none
  }
}

// Returns none unless the line is about the block that's due.
pub fn parse_answer(line: [u8], due: Size) -> Answer? {
  match (try line.utf8()).words().list() {
    ["BLOCK", block] if block.to_int() == due => :block
    ["BLANK", block] if block.to_int() == due => :blank
    ["LACK", block] if block.to_int() == due => :lack
    else => none
  }
}
