// Shows Polly's words, in which stars mark the parts that are in color.

pub view Paragraphs(texts: [Text]) {
  for i, text in texts key i { <Paragraph text={text}/> }
}

pub view Paragraph(text: Str, ...p) {
  <p ...>
    for i, piece in text.split('*').list() key i {
      if i % 2 == 0 { {piece} } else { <strong class={color_of(piece)}>{piece}</strong> }
    }
  </p>
}

table color_of(words: Str) -> Literal {
  "Ivo" or "Uncle Ivo"   => "ivo"
  "Otto" or "Uncle Otto" => "otto"
  "copper"               => "copper"
  "silver"               => "silver"
  "gold"                 => "gold"
  else                   => "goodnight"
}
