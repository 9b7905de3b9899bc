// How the memory for a report grows with the number of stripes.
import random
import sim
import server/scenarios { run_command }
import ../main { small_stripes, with_tool }
import ../model

// All the bytes that it takes to report a loss, even those that are freed, so the peak is no more.
fn bytes_to_report(arguments: Str, input: Str) -> Int {
  sim.bytes_allocated(() => { expect run_command(arguments, input: input).exit_code == 1 })
}

// That's 300 MB for 10,000 of them.
test "a lost stripe of 4 + 2 blocks takes less than 30 KB" with scenarios {
  with_tool(() => {
    expect bytes_to_report("-", small_stripes(1000)) < 30_000_000
  })
}

test "twice the stripes take about twice the memory, whatever their shape" (seed: u64)
    with scenarios {
  var rng = random.new(seed)
  shape = model.random_layout(edit rng)
  failure = model.random_failure(edit rng, shape)
  take_turns = rng.chance(0.5)

  with_tool(() => {
    bytes = [256, 512].map(count => {
      (layout, in_each) = model.copies(shape, failure, count, take_turns)
      bytes_to_report("- --max-racks {shape.racks.size}", model.file_for(layout, [
        model.listed("f", in_each),
      ]))
    })

    expect F64(bytes[1]) < 2.25 * F64(bytes[0])
  })
}

test "with --move, twice the stripes take about twice the memory too" with scenarios {
  with_tool(() => {
    bytes = [256, 512].map(count => {
      bytes_to_report("- --move", small_stripes(count) + "failure storm = r1\n")
    })

    expect F64(bytes[1]) < 2.25 * F64(bytes[0])
  })
}
