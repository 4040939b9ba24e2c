// Benches as the tests write them, such as "1 _ / 1 2 _".
import ./bench { Bench, Spot, TrialDie }
import ./dice { Face }

pub fn bench_of(set: [TrialDie]) -> Bench {
  var made = Bench(set.map(die => die.size))
  for die, faces in set {
    for side, face in faces { made.apply(:carve(Spot { die, side }, face)) }
  }

  made
}

pub fn parse_bench(text: Str) -> Bench {
  bench_of(text.split('/').list().map(die => die.words().list().map(face => parse_face(face))))
}

fn parse_face(text: Str) -> Face? { Face(try text.to_int()) }

pub fn bench_text(trial: Bench) -> Text {
  trial.dice
    .map(die => die.map(face => if face is some(n) { "{n}" } else { "_" }).join(" "))
    .join(" / ")
}
