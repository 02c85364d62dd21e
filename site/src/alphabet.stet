// Polly's handwriting. Each letter is a few strokes, on a baseline at 0, with an x 10 units high.

pub data Letter { strokes: Str, x: F64 }
pub data Lettering { letters: List<Letter>, width: F64 }

const spacing = 3.2

pub fn lay_out(text: Str) -> Lettering {
  var letters = List<Letter>(), x = 0.0
  for char in text.chars {
    (width, strokes) = glyph(char)
    if char != ' ' { letters.push(Letter { strokes, x }) }
    x += F64(width) + spacing
  }

  Lettering { letters, width: x - spacing }
}

table glyph(char: Char) -> (Int, Str) {
  ' '  => (4, "")
  'a'  => (9, "M8-8Q6-11 3-9.5Q0-8 0-4Q0 0 3 0Q6 0 8-5M8-10V-3Q8-1 9.5 0")
  'b'  => (9, "M.5-17L0 0M0-6Q2-10 5-10Q9-10 9-5Q9 0 4 0Q2 0 0-2")
  'c'  => (8, "M8-8Q7-10 5-10Q0-10 0-4.5Q0 0 4 0Q7 0 8-2")
  'd'  => (9, "M8-8Q6-11 3-9.5Q0-8 0-4Q0 0 3 0Q6 0 8-5M8.5-17L8-3Q8-1 9.5 0")
  'e'  => (8, "M0-5Q8-4 8-7.5Q8-10 4.5-10Q0-10 0-4.5Q0 0 4.5 0Q7 0 8.5-1.5")
  'f'  => (6, "M8-16Q3-19 2.5-12V0M-.5-9L6.5-9.5")
  'g'  => (8, "M8-8Q6-11 3-9.5Q0-8 0-4Q0 0 3 0Q6 0 8-5M8-10V2Q8 7 4 7Q1 7 0 5")
  'h'  => (8, "M.5-17L0 0M0-5Q3-10 5.5-10Q8-10 8-6V0")
  'i'  => (2, "M1-10V0M1-14.5l.2-.4")
  'j'  => (3, "M2-10V3Q2 8-2.5 6M2-14.5l.2-.4")
  'k'  => (8, "M.5-17L0 0M7-10.5L0-4M2.5-6L8 0")
  'l'  => (3, "M1.2-17L.8-3Q.8 0 3 0")
  'm'  => (14, "M0-10V0M0-6Q2-10 4.5-10Q7-10 7-6V0M7-6Q9-10 11.5-10Q14-10 14-6V0")
  'n'  => (8, "M0-10V0M0-5Q3-10 5.5-10Q8-10 8-6V0")
  'o'  => (9, "M5-10Q0-10 0-5Q0 0 4.5 0Q9 0 9-5Q9-10 3.5-9.6")
  'p'  => (9, "M0-10V7M0-6Q2-10 5-10Q9-10 9-5Q9 0 4 0Q2 0 0-2")
  'q'  => (9, "M8-8Q6-11 3-9.5Q0-8 0-4Q0 0 3 0Q6 0 8-5M8-10V7L10.5 5")
  'r'  => (6, "M0-10V0M0-5Q2-11 7-9.5")
  's'  => (7, "M7-9Q5-10.5 3-10Q0-9 .5-7Q1-5.5 4-5Q7-4 7-2.5Q7 0 3.5 0Q1 0 0-1.5")
  't'  => (7, "M3-15L2.5-3Q2.5 1.5 7-1M-.5-9.5L7-10")
  'u'  => (9, "M0-10V-4Q0 0 3 0Q6 0 8-5M8-10V-3Q8-1 9.5 0")
  'v'  => (8, "M0-10L4 0L8.5-10")
  'w'  => (13, "M0-10L3 0L6.5-8L10 0L13.5-10")
  'x'  => (8, "M0-10L8 0M8-10L0 0")
  'y'  => (8, "M0-10L4.5-.5M8.5-10L3 4Q1.5 7.5-1 6.5")
  'z'  => (8, "M0-10H8L0 0H8")
  'A'  => (13, "M0 0L6.5-17L13 0M2-5.5L11.5-6.5")
  'G'  => (13, "M12-14Q10-17 7-16.5Q0-15 0-7Q0 0 6.5 0Q12.5 0 12.5-7M7-7L14-7.5")
  'H'  => (10, "M0-16V0M10-16V0M0-7.5L10-8.5")
  'I'  => (6, "M3-16V0M0-16H6M0 0H6")
  'O'  => (13, "M7-16Q0-16 0-8Q0 0 6.5 0Q13 0 13-8Q13-16.5 5-15.5")
  'T'  => (12, "M6-16V0M0-15.5L12-16.5")
  'U'  => (12, "M0-16.5V-6Q0 0 6 0Q12 0 12-6V-16.5")
  '0'  => (9, "M4.5-15Q0-15 0-7.5Q0 0 4.5 0Q9 0 9-7.5Q9-15 4-15")
  '1'  => (5, "M0-12L4-15V0")
  '2'  => (9, "M.5-12Q1.5-15 4.5-15Q8.5-15 8.5-11Q8.5-7 0 0H9")
  '3'  => (9, "M.5-13.5Q8-17.5 8-11.5Q8-8.5 3.5-8Q9-8 9-4Q9 2.5 0-1")
  '4'  => (10, "M4-15L0-4.5H10M7.5-11V0")
  '5'  => (9, "M8.5-15H1.5L1-8.5Q9-11 9-4.5Q9 2.5 0-1")
  '6'  => (9, "M7-15Q0-13 0-5Q0 0 4.5 0Q9 0 9-4.5Q9-12 .5-6.5")
  '7'  => (9, "M0-15H9Q4.5-8 3 0")
  '8'  => (9, "M4.5-8C-1-10-1-15 4.5-15S10-10 4.5-8S-1 0 4.5 0S10-6 4.5-8")
  '9'  => (9, "M8.5-9Q0-3 0-10.5Q0-15 4.5-15Q9-15 9-10Q9-2 3 0")
  ','  => (1, "M1-1Q1.5 1.5-.5 3.5")
  '.'  => (1, "M.5-.5l.2 .3")
  ':'  => (2, "M1-8.5l.2 .3M1-1l.2 .3")
  '!'  => (3, "M2-16L1.5-5M1.3-.5l.2 .3")
  '-'  => (6, "M0-6L6-6.5")
  '+'  => (9, "M0-7H9M4.5-11.5V-2.5")
  '?'  => (8, "M0-13Q1-16 4-16Q8-16 8-12.5Q8-10 4-8V-5M4-.5l.2 .3")
  else => panic("Polly hasn't learned to write this letter")
}

expect lay_out("o o").letters.map(letter => letter.x.round()) == [0.0, 19.0]
expect lay_out("o").width.is_near(9.0, 0.001)
