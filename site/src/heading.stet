import ./writing { Writing }

// The top line of the slate: what the picture is, and how far it has got.
pub view Heading(title: Str, count: Str) {
  <Writing text={title} x={30.0} y={48.0} size={30.0}/>
  <Writing class="counter" text={count} x={770.0} y={48.0} align={:right}/>
}
