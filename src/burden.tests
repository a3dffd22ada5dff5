import ./fixtures { march }

const two_hourly = Timing { every: 2, unit: :hours, minutes: 5 }

fn times(due: Str, now: Str) -> List<Moment> {
  forecast(1, two_hourly, march(1, due), march(1, now), march(1, "18:00")).map(job => job.at)
}

expect times(due: "14:00", now: "13:00") == [march(1, "14:00"), march(1, "16:00")]
expect times(due: "07:00", now: "15:30") == [march(1, "15:30"), march(1, "17:30")]
expect times(due: "18:00", now: "13:00").is_empty()

expect [0, 3, 4, 720].map(minutes => percent_of(minutes, 720)) == [0, 0, 1, 100]
