// Says where the numbers came from, and lets the reader toss them all again.
import ./prose
import ./reading
import ./telling

pub view Colophon() {
  var typed = "{telling.seed}"
  live seed = @typed.trim().to_int()

  <p>{prose.provenance(telling.seed, telling.tale.parting)}</p>
  <form on.submit={if @seed is some(seed) { tell_again(seed) }}>
    <input
      aria-label="Seed"
      inputmode="numeric"
      autocomplete="off"
      aria-invalid={@seed is none}
      value={edit @typed}
    />
    <button disabled={@seed is none}>"Tell this one"</button>
    <button type="button" class="primary" on.click={tell_again(fresh_seed())}>
      "Toss new coins"
    </button>
  </form>
  <small role="status">
    if @seed is none { "A seed is a whole number, of up to 18 digits." }
  </small>
}

fn tell_again(seed: Int) {
  telling.retell(seed)
  reading.lead_to(:cover)
}

// It's short enough to tell a friend, and never the one that's being read.
fn fresh_seed() -> Int {
  seed = Random.below(100_000)
  if seed == telling.seed { seed + 1 } else { seed }
}
