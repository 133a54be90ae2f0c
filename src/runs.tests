test "each place has the last paint that reached it" (coats: List<(u8, u8, Bool)>) {
  var runs = Runs(), places = [false; 48]
  for (first, second, is_dark) in coats {
    start = Int(first % 32)
    run = Run { start, end: start + 1 + second % 16 }
    runs.paint(run, is_dark)
    for place in run.start..run.end { places[place] = is_dark }
  }

  for place, is_dark in places { expect (runs.around(place) is not none) == is_dark }
  for i in 1..runs.dark.size { expect runs.dark[i - 1].end < runs.dark[i].start }
}
