// A day on which the search alone falls short of the plan by hand.
import server/scenarios { CommandResult, run_command }
import ../main { Day, flights_header, stands_header, with_day }

// Each flight's arrival and departure, which may be on the next day, and its stand by hand.
const tight_day = """
  05:00,05:57,S1 05:01,07:18,S2 05:02,05:45,S3 05:03,06:40,S4 05:04,05:47,S5 05:05,06:52,S6
  05:06,06:14,S7 05:07,05:59,S8 05:08,07:19,S9 05:09,06:25,S10 05:10,05:54,S11 05:11,07:01,S12
  05:12,06:05,S13 05:13,06:53,S14 05:14,06:15,S15 05:15,07:08,S16 05:16,07:36,S17 05:17,06:23,S18
  05:18,07:00,S19 05:19,06:41,S20 06:00,08:26,S3 06:02,08:05,S5 06:09,07:50,S11 06:12,08:04,S1
  06:14,07:17,S8 06:20,08:39,S13 06:29,08:46,S7 06:30,08:14,S15 06:38,08:12,S18 06:40,08:35,S10
  06:55,08:09,S4 06:56,08:34,S20 07:07,08:15,S6 07:08,07:53,S14 07:15,09:39,S19 07:16,09:25,S12
  07:23,08:48,S16 07:32,09:32,S8 07:33,09:10,S2 07:34,09:18,S9 07:51,10:20,S17 08:05,09:16,S11
  08:08,09:27,S14 08:19,10:47,S1 08:20,10:09,S5 08:24,10:36,S4 08:27,09:14,S18 08:29,09:38,S15
  08:30,10:06,S6 08:41,10:10,S3 08:49,10:45,S20 08:50,10:33,S10 08:54,09:54,S13 09:01,10:39,S7
  09:03,10:41,S16 09:25,11:05,S2 09:29,11:10,S18 09:31,11:46,S11 09:33,11:07,S9 09:40,11:54,S12
  09:42,12:10,S14 09:47,11:59,S8 09:53,10:34,S15 09:54,11:19,S19 10:09,11:55,S13 10:21,12:04,S6
  10:24,11:52,S5 10:25,12:00,S3 10:35,12:49,S17 10:48,13:16,S10 10:49,13:07,S15 10:51,13:13,S4
  10:54,12:11,S7 10:56,13:00,S16 11:00,11:43,S20 11:02,13:24,S1 11:20,13:23,S2 11:22,13:06,S9
  11:25,12:51,S18 11:34,12:58,S19 11:58,13:59,S20 12:01,14:23,S11 12:07,14:14,S5 12:09,13:36,S12
  12:10,13:40,S13 12:14,13:31,S8 12:15,14:12,S3 12:19,14:09,S6 12:25,14:20,S14 12:26,13:08,S7
  13:04,14:49,S17 13:06,14:58,S18 13:13,13:53,S19 13:15,15:05,S16 13:21,15:47,S9 13:22,14:27,S15
  13:23,14:56,S7 13:28,14:37,S4 13:31,15:15,S10 13:38,15:06,S2 13:39,15:56,S1 13:46,14:41,S8
  13:51,14:42,S12 13:55,15:22,S13 14:08,15:57,S19 14:14,15:16,S20 14:24,15:33,S6 14:27,16:44,S3
  14:29,15:36,S5 14:35,16:29,S14 14:38,16:09,S11 14:42,16:31,S15 14:52,16:47,S4 14:56,17:11,S8
  14:57,16:33,S12 15:04,17:27,S17 15:11,17:38,S7 15:13,17:03,S18 15:20,17:17,S16 15:21,17:41,S2
  15:30,17:00,S10 15:31,17:21,S20 15:37,17:19,S13 15:48,17:12,S6 15:51,17:25,S5 16:02,18:07,S9
  16:11,16:59,S1 16:12,18:11,S19 16:24,17:57,S11 16:44,18:14,S14 16:46,18:17,S15 16:48,18:52,S12
  16:59,19:17,S3 17:02,17:55,S4 17:14,18:26,S1 17:15,19:10,S10 17:18,18:23,S18 17:26,18:48,S8
  17:27,18:36,S6 17:32,19:45,S16 17:34,19:47,S13 17:36,18:39,S20 17:40,19:52,S5 17:42,18:38,S17
  17:53,19:44,S7 17:56,19:02,S2 18:10,19:30,S4 18:12,20:17,S11 18:22,19:26,S9 18:26,20:46,S19
  18:29,20:31,S14 18:32,19:56,S15 18:38,20:22,S18 18:41,19:36,S1 18:51,20:57,S6 18:53,20:39,S17
  18:54,21:16,S20 19:03,21:15,S8 19:07,20:52,S12 19:17,20:09,S2 19:25,21:54,S10 19:32,20:12,S3
  19:41,20:59,S9 19:45,20:28,S4 19:51,21:34,S1 19:59,22:01,S7 20:00,20:40,S16 20:02,20:45,S13
  20:07,20:50,S5 20:11,22:39,S15 20:24,22:06,S2 20:27,22:36,S3 20:32,21:58,S11 20:37,22:09,S18
  20:43,21:25,S4 20:46,21:47,S14 20:54,23:13,S17 20:55,22:24,S16 21:00,05:12,S13 21:01,05:18,S19
  21:05,05:04,S5 21:07,05:11,S12 21:12,05:05,S6 21:14,05:08,S9 21:30,05:07,S8 21:31,05:19,S20
  21:40,05:03,S4 21:49,05:00,S1 22:02,05:13,S14 22:09,05:09,S10 22:13,05:10,S11 22:16,05:06,S7
  22:21,05:01,S2 22:24,05:17,S18 22:39,05:15,S16 22:51,05:02,S3 22:54,05:14,S15 23:28,05:16,S17
  """

test "a day that fits on alike stands by hand is placed whole, even with no search" with scenarios {
  has_preferences = each(true, false)
  var flight_rows = List<Text>(), table_rows = List<Text>()
  for f, entry in tight_day.words().list() {
    [arrival, departure, stand] = entry.split(',').list() else panic("an entry has three parts")
    arrives = "2027-01-06 {arrival}"
    departs = "2027-01-0{if departure < arrival { 7 } else { 6 }} {departure}"
    preferred: Text = if has_preferences and f < 20 { "S{f + 1}" } else { "" }
    flight_rows.push("F{f + 1},A320,35.80,{arrives},{departs},{preferred}")
    table_rows.push("{"F{f + 1}".pad_end(6)}  A320      {arrives}  {departs}  {stand}")
  }

  firsts = if has_preferences { 20 } else { 0 }
  stand_rows = List<Text>.filled_by(20, s => "S{s + 1},36.00,10,5,")
  day = Day {
    stands: "{stands_header}\n{stand_rows.join("\n")}",
    flights: "{flights_header}\n{flight_rows.join("\n")}",
  }

  with_day(day, () => {
    expect run_command("plan day --effort 0") == CommandResult {
      stdout: """
        Placed 198 of 198 flights.
        Preference points: {2 * firsts} ({firsts} on a first choice, 0 on another preferred stand).
        This plan is proven best.

        Flight  Aircraft  Arrives           Departs           Stand
        {table_rows.join("\n")}

        """,
    }
  })
}
