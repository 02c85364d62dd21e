// Says where the numbers came from, and lets the reader toss them all again.
import ./parting { Parting }
import ./reading
import ./telling

pub view Colophon() {
  var typed = "{telling.seed}"
  live seed = @typed.trim().to_int()

  <p>
    "{provenance(telling.seed, telling.tale.parting)} "
    "I chose the three nights worth telling, but not the thousands behind them. "
    "Another seed is another life, with another coin to find."
  </p>
  <form on.submit={if @seed is some(seed) { tell_again(seed) }}>
    <input
      aria-label="Seed"
      inputmode="numeric"
      autocomplete="off"
      aria-invalid={@seed is none}
      value={edit @typed}
    />
    <button disabled={@seed is none}>"Tell this one"</button>
    <button type="button" class="primary" on.click={tell_again(fresh_seed())}>
      "Toss new coins"
    </button>
  </form>
  <small role="status">
    if @seed is none { "A seed is a whole number, of up to 18 digits." }
  </small>
}

fn tell_again(seed: Int) {
  telling.retell(seed)
  reading.lead_to(:cover)
}

fn provenance(seed: Int, parting: Parting) -> Text {
  if parting.is_spare {
    "Every coin here was tossed from the seed {seed}, except in the night that I told among the stars. None that I tossed for it could be mended, so I laid that one out by hand. Every number was counted from the coins."
  } else {
    "Every coin here was tossed from the seed {seed}, and every number was counted from those coins."
  }
}

// No known seed tells the spare night, so no page test can read its sentence.
test "Polly owns up to the spare night" {
  expect provenance(7, parting.choose([])).starts_with(
    "Every coin here was tossed from the seed 7, except in the night that I told among the stars."
  )
}

// It's short enough to tell a friend, and never the one that's being read.
fn fresh_seed() -> Int {
  seed = Random.below(100_000)
  if seed == telling.seed { seed + 1 } else { seed }
}
