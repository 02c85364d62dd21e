// The night that the reader has opened in each age.
import ./night { Age }
import ./piles { Measure }
import ./ranking { nights_on }
import ./showing
import ./telling

// Of an open night, only its index is kept. Its pile and place are worked out for each chart.
pub type Choice = nothing | night(index: Int) | empty_pile(Measure, Int)

var choices = List.filled(Age.all.size, Choice.nothing)

task start_afresh {
  restart on telling.seed, telling.retellings

  @choices.fill(:nothing)
}

pub fn choice(age: Age) -> Choice { @choices[Int(age)] }

pub fn open_night(age: Age) -> Int? {
  if choice(age) is :night(index) { index } else { none }
}

pub fn choose_pile(age: Age, measure: Measure, pile: Int) {
  match nights_on(measure, telling.tale.chapter(age).crowd, pile).first() {
    some(index) => choose(age, measure, :night(index))
    none => choose(age, measure, :empty_pile(measure, pile))
  }
}

// `measure` says which of the age's charts the choice was made at.
pub fn choose(age: Age, measure: Measure, chosen: Choice) {
  @choices[Int(age)] = chosen
  showing.show_report(age, measure)
}
