// Says where the numbers came from, and lets the reader toss them all again.
import ./reading

pub view Colophon() {
  var typed = "{reading.seed}"
  live seed = @typed.trim().to_int()

  <p>
    "Every coin here was tossed from the seed {reading.seed}, and every number was counted from "
    "those coins. I chose the three nights worth telling, but not the thousands behind them. "
    "Another seed is another life, with another coin to find."
  </p>
  <form on.submit={if @seed is some(seed) { reading.retell(seed) }}>
    <input
      aria-label="Seed"
      inputmode="numeric"
      autocomplete="off"
      aria-invalid={@seed is none}
      value={edit @typed}
    />
    <button disabled={@seed is none}>"Tell this one"</button>
    <button type="button" class="primary" on.click={reading.retell(fresh_seed())}>
      "Toss new coins"
    </button>
  </form>
  <small role="status">
    if @seed is none { "A seed is a whole number, of up to 18 digits." }
  </small>
}

// It's short enough to tell a friend, and never the one that's being read.
fn fresh_seed() -> Int {
  seed = Random.below(100_000)
  if seed == reading.seed { seed + 1 } else { seed }
}
