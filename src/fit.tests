import ./helpers { experiment_of }

fn model_of(rows: [Str]) -> Model {
  :fitted(model, _) = to_medians(experiment_of(rows)) else panic("these runs should fit")
  model
}

fn Model.has_parts(self, serial: F64, divisible: F64, communication: F64) -> Bool {
  @serial.is_near(serial, 1e-6)
    and @divisible.is_near(divisible, 1e-6)
    and @communication.is_near(communication, 1e-6)
}

type Part = Int where 0 <= it <= 50

test "recovers the parts of strong scaling" (serial: Part, work: Part, talk: Part, growth: Growth) {
  rows = List.filled_by(5, doublings => {
    count = 1 << doublings
    steps = if growth is :linear { count - 1 } else { doublings }
    "64,{count},{serial + 16 * (work + 1) / count + talk * steps}"
  })

  model = model_of(rows.map(row => row[..]))
  expect model.has_parts(F64(serial), F64(16 * (work + 1)), F64(talk))
  expect model.growth == if talk == 0 { :logarithmic } else { growth }
}

test "recovers the parts of weak scaling" (serial: Part, work: Part, talk: Part) {
  rows = List.filled_by(4, doublings => {
    count = 1 << doublings
    "{10 * count},{count},{serial * count + work + 1 + talk * doublings}"
  })

  expect model_of(rows.map(row => row[..])).has_parts(F64(serial), F64(work + 1), F64(talk))
}

test "the serial share is Amdahl's when there's a single-processor run" {
  model = model_of(["8,1,100", "8,2,55", "8,10,19", "8,90,11"])
  expect model.serial_share().is_near(0.1, 1e-9)
  expect model.speedup(100.0, 9.0).is_near(5.0, 1e-9)
}

test "without one, it's a share of the actual baseline's time" {
  expect model_of(["8,2,55", "8,10,19", "8,90,11"]).serial_share().is_near(10.0 / 55.0, 1e-9)
}

test "better than ideal speedup doesn't make the serial share negative" {
  expect model_of(["8,1,100", "8,2,45", "8,4,20", "8,8,9"]).serial_share() == 0.0
}

test "runs that can't settle the model get no serial share" {
  expect to_medians(experiment_of(["8,1,10", "8,2,6"])) is :too_few_counts
  expect to_medians(experiment_of(["8,1,9000", "8,2,1", "8,4,3", "8,8,9"])) is :no_work
}
