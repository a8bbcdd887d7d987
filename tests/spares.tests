// Calls the library on blocks that have spare files.

import system { FakeDisk }
import /chill { accumulate, accumulate_by_season }
import /src/blocks { Block, Planting }
import /src/problems { Problem }
import /src/seasons { Season, SeasonOutcome }
import /src/totals { Chill }
import /src/varieties { Variety }
import ./helpers {
  broken_rows, chill_of, filled, full_rows, portions, refused, rows, season, three_days,
  write_block,
}

with Fs, Disk, FileInfo, FileControl = FakeDisk.new()

fn block_chill(block: Block) -> Chill { chill_of(accumulate([block], 0)[0].outcome) }

fn planted(block: Block) -> Planting {
  Planting { block, varieties: [Variety { name: "Mid", requirement: 1.5 }] }
}

fn season_of(block: Block, asked: Season) -> SeasonOutcome {
  :counted(history) = accumulate_by_season([planted(block)], 0, [asked])[0].outcome
    else panic("the block should have its seasons")
  history.seasons[0].outcome
}

fn runs(chill: Chill) -> List<Text> { chill.spare.map(run => "{run.hours} from {run.first}") }

// Returns hill's problem, which has to be the same in both calls and leave its neighbor unharmed.
fn problem_of(hill: Block) -> Problem {
  orchard = [hill, write_block("river", [full_rows()])]
  reports = accumulate(orchard, 0)
  :failed(problem) = reports[0].outcome else panic("the block should have failed")
  expect reports[1].outcome is :counted(river) and portions(river) == ["0.00", "0.98", "1.96"]

  by_season = accumulate_by_season(orchard.map(planted), 0, [three_days()])
  expect by_season[0].outcome == :failed(problem) and by_season[1].outcome is :counted(_)
  problem
}

test "a long outage takes the spare readings" {
  hill = block_chill(write_block("hill", [broken_rows()], [full_rows("8.0")]))
  expect portions(hill) == ["0.00", "1.01", "1.97"]
  expect filled(hill) == [] and refused(hill) == []
  expect runs(hill) == ["10 from 2026-12-02 00:00"]

  alone = block_chill(write_block("hill", [broken_rows()]))
  expect portions(alone) == ["0.00", "0.00", "0.98"]
  expect refused(alone) == ["10 from 2026-12-02 00:00"] and runs(alone) == []
}

test "a short outage takes them too, and an hour with a main reading never does" {
  (first, last) = ("2026-12-02 00:00", "2026-12-02 02:00")
  main = full_rows().replace(rows(first, last), rows(first, last, "NA"))
  hill = block_chill(write_block("hill", [main], [full_rows("12.0")]))
  expect portions(hill) == ["0.00", "0.96", "1.94"] and filled(hill) == []
  expect runs(hill) == ["3 from 2026-12-02 00:00"]

  unbroken = block_chill(write_block("hill", [full_rows()], [full_rows("12.0")]))
  expect portions(unbroken) == ["0.00", "0.98", "1.96"] and runs(unbroken) == []
}

test "one spare reading can split a long gap into two that are filled" {
  hill = block_chill(
    write_block("hill", [broken_rows()], ["2026-12-02 04:00,9.0\n2026-12-02 05:00,NA\n"])
  )
  expect runs(hill) == ["1 from 2026-12-02 04:00"]
  expect filled(hill) == ["4 from 2026-12-02 00:00", "5 from 2026-12-02 05:00"]
  expect hill.filled[0].temperatures == [6.6, 7.2, 7.8, 8.4]
  expect hill.filled[1].temperatures == [8.5, 8.0, 7.5, 7.0, 6.5]
  expect portions(hill) == ["0.00", "1.01", "1.97"] and refused(hill) == []
}

test "what's left of a gap is refused if it's still long" {
  hill = block_chill(write_block("hill", [broken_rows()], ["2026-12-02 01:00,9.0\n"]))
  expect runs(hill) == ["1 from 2026-12-02 01:00"]
  expect filled(hill) == ["1 from 2026-12-02 00:00"] and hill.filled[0].temperatures == [7.5]
  expect refused(hill) == ["8 from 2026-12-02 02:00"]
  expect portions(hill) == ["0.00", "0.00", "0.98"]
}

test "spare rows lengthen a record, and count toward its seasons" {
  block = write_block(
    "hill",
    [rows("2026-12-01 00:00", "2026-12-02 11:00")],
    [rows("2026-12-02 00:00", "2026-12-04 05:00", "8.0")],
  )
  hill = block_chill(block)
  expect portions(hill) == ["0.00", "0.98", "1.98", "1.98"]
  expect runs(hill) == ["42 from 2026-12-02 12:00"]

  expect season_of(block, three_days()) is :counted(chill, [mid])
    and runs(chill) == ["36 from 2026-12-02 12:00"]
    and mid.verdict is :met(hour, 0)
    and "{hour}" == "2026-12-03 08:00"
  expect season_of(block, season("2026-12-03", "2026-12-03")) is :counted(chill, [mid])
    and runs(chill) == ["24 from 2026-12-03 00:00"]
    and mid.verdict == :short(1.5)
}

test "a block may have only spare rows, but it needs some row" {
  main: List<Text> = each([], [""])
  hill = block_chill(write_block("hill", main, [full_rows()]))
  expect portions(hill) == ["0.00", "0.98", "1.96"]
  expect runs(hill) == ["72 from 2026-12-01 00:00"]
  expect problem_of(write_block("hill", main, [""])) == :no_rows
}

test "a run may come from several files, but a filled hour ends it" {
  spare: List<Text> = [
    rows("2026-12-02 02:00", "2026-12-02 04:00", "8.0") + "2026-12-02 06:00,8.0\n",
    rows("2026-12-02 00:00", "2026-12-02 02:00", "8.0"),
  ]
  expect runs(block_chill(write_block("hill", [broken_rows()], spare)))
    == ["5 from 2026-12-02 00:00", "1 from 2026-12-02 06:00"]
}

test "a spare reading gives its own season data, and isn't listed in one whose gap it ends" {
  block =
    write_block("hill", [rows("2026-12-02 02:00", "2026-12-02 23:00")], ["2026-12-01 23:00,9\n"])
  expect season_of(block, season("2026-12-01", "2026-12-01")) is :counted(chill, _)
    and runs(chill) == ["1 from 2026-12-01 23:00"]
  expect season_of(block, season("2026-12-02", "2026-12-02")) is :counted(chill, [mid])
    and runs(chill) == []
    and filled(chill) == ["2 from 2026-12-02 00:00"]
    and mid.verdict is :short(_)
}

test "blank spare rows lengthen a record, but give no season data" {
  block = write_block("hill", [full_rows()], ["2026-11-30 22:00,NA\n2026-12-04 00:00,\n"])
  expect refused(block_chill(block)) == ["2 from 2026-11-30 22:00", "1 from 2026-12-04 00:00"]
  expect season_of(block, season("2026-12-04", "2026-12-04")) == :no_data
}

test "a bad spare file fails its block though no hour needs it, but a bad main one comes first" {
  spare = full_rows().replace("2026-12-01 00:00,6.0", "2026-12-01 00:00,warm")
  main = full_rows().replace("2026-12-01 07:00,6.0", "2026-12-01 07:00,warm")
  words = "\"warm\" isn't a temperature from -90 to 60 °C"
  expect "{problem_of(write_block("hill", [full_rows()], [spare]))}"
    == "hill/spare/0.csv:2: {words}"
  expect "{problem_of(write_block("hill", [main], [spare]))}" == "hill/0.csv:9: {words}"
  expect "{problem_of(write_block("hill", [full_rows()], [full_rows(), main, spare]))}"
    == "hill/spare/1.csv:9: {words}"
}

test "two spare rows that differ fail their block, though no hour needs them" {
  hill = write_block("hill", [full_rows()], ["2026-12-02 05:00,8.0\n", "2026-12-02 05:00,8.5\n"])
  expect "{problem_of(hill)}"
    == "hill/spare/0.csv:2 and hill/spare/1.csv:2 give different temperatures for 2026-12-02 05:00"
}

test "a bad file is reported before any conflict, and a main conflict before a spare one" {
  main = [full_rows(), "2026-12-03 00:00,7\n"]
  expect problem_of(write_block("hill", main, ["noon,7\n"])) is :bad_line(place, _)
    and "{place}" == "hill/spare/0.csv:2"
  expect "{problem_of(write_block("hill", main, [full_rows(), full_rows("7")]))}"
    == "hill/0.csv:50 and hill/1.csv:2 give different temperatures for 2026-12-03 00:00"
}

test "a spare file that's missing, or names another block, fails its block" {
  hill = Block { ..write_block("hill", [full_rows()]), spare_files: ["shed.csv"] }
  expect problem_of(hill) is :unreadable("shed.csv", _)

  Fs.write_file("shed.csv", "block,time,temp_c\nriver,2026-12-01 00:00,4\n")
  expect problem_of(hill) is :bad_line(_, :other_block("river"))
}

test "a file that one block lists as both main and spare is a main one" {
  hill = write_block("hill", [broken_rows()])
  expect block_chill(Block { ..hill, spare_files: hill.files }) == block_chill(hill)
}

test "a failing disk never has a spare reading stand in for a main one, or go unused" {
  hill = write_block("hill", [broken_rows()], [full_rows("8.0")])
  expected = block_chill(hill)
  simulate(() => {
    outcome = accumulate([hill], 0)[0].outcome
    expect outcome == :counted(expected) or outcome is :failed(:unreadable(_, _))
  })
}
