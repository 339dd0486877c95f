// Booking courses, and who is then trained.
import tasks
import server/scenarios
import ../factory { Machine }
import ../main { with_server }
import ./helpers/readings { refusal_of }
import ./helpers/requests { book, new_game, new_player, work, work_until }
import ./helpers/setups { two_booths_game }

test "a game has two places on courses, and a booking that isn't needed takes none" with scenarios {
  with_server(() => {
    ann = new_player("ann")
    path = new_game(ann)
    expect book(ann, path, "gus", "router").json_at("courses") == "[]"
    hanas = `{"worker":"hana","machine":"chipper","ready_on_day":4}`
    expect book(ann, path, "hana", "chipper").json_at("courses") == "[{hanas}]"

    _ = work(ann, path, 1)
    expect book(ann, path, "hana", "chipper").json_at("courses") == "[{hanas}]"
    full = book(ann, path, "ben", "trimmer")
    bens = `{"worker":"ben","machine":"trimmer","ready_on_day":5}`
    expect full.json_at("courses") == "[{hanas},{bens}]" and full.int_at("money_left") == 3_000

    expect refusal_of(book(ann, path, "eli", "router")) == "409 no_course_left"
    expect book(ann, path, "hana", "chipper").body == full.body
    expect book(ann, path, "gus", "router").body == full.body
  })
}

test "bookings that arrive together can't take more than two places" with scenarios {
  with_server(() => {
    ann = new_player("ann")
    path = new_game(ann)
    statuses = simulate(only: [], () => {
      tasks.map_index(3, at => book(ann, path, "hana", Machine.all[at].name).status())
    })

    expect statuses.sorted() == [200, 200, 409] and ann.get(path).int_at("courses.size") == 2
  })
}

test "once the month is over, the rota shows who was trained on day 20" with scenarios {
  with_server(() => {
    ann = new_player("ann")
    path = two_booths_game(ann)
    work_until(ann, path, 17)
    _ = book(ann, path, "hana", "trimmer")
    work_until(ann, path, 18)
    expect book(ann, path, "hana", "router").int_at("courses.1.ready_on_day") == 21
    work_until(ann, path, 21)
    expect ann.get("{path}/rota").json_at("workers.7.trained_on") == `["trimmer"]`
  })
}
