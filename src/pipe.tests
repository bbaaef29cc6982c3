fn slug(gallons: Int, pumped_at: Minute) -> Slug { Slug { gallons, pumped_at } }

test "new water pushes out the old, and a slug is cut where the flow stops" {
  var pipe = Pipe { slugs: [slug(10, 1), slug(5, 2)] }
  expect pipe.pass([slug(12, 3)]) == [slug(10, 1), slug(2, 2)]
  expect pipe.slugs == [slug(3, 2), slug(12, 3)]
}

test "a flow that's larger than the pipe runs right through it" {
  var pipe = Pipe { slugs: [slug(4, 1)] }
  expect pipe.pass([slug(10, 2)]) == [slug(4, 1), slug(6, 2)]
  expect pipe.slugs == [slug(4, 2)]
}

test "small draws of one age make one slug" {
  var pipe = Pipe { slugs: [slug(100, 1)] }
  for _ in 0..30 { _ = pipe.pass([slug(1, 2)]) }
  expect pipe.slugs == [slug(70, 1), slug(30, 2)]
}

type Few = Int where 1 <= it <= 6

fn single_gallons(water: [Slug]) -> List<Int> {
  water.flat_map(each => List.filled(each.gallons, each.pumped_at))
}

test "a pipe matches a queue of single gallons" (size: Few, flows: List<List<(Few, Few)>>) {
  var pipe = Pipe { slugs: [slug(size * 3, 0)] }, queue = List.filled(size * 3, 0)
  for flow in flows {
    inflow = flow.map(((gallons, minute)) => slug(gallons, minute))
    var expected = List<Int>()
    for gallon in single_gallons(inflow) {
      queue.push(gallon)
      expected.push(queue.remove(0))
    }

    expect single_gallons(pipe.pass(inflow)) == expected
    expect single_gallons(pipe.slugs) == queue
  }
}
