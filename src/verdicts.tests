import ./catches { Row }
import ./helpers/builders { pinned, row }

test "each test gets its reason" {
  rows: List<Row> = [
    row([0, 1, 2], steps: 9),
    row([0, 1, 2]),
    row([2, 3, 4]),
    row([0, 3]),
    row([0, 3]),
    row([4]),
    row([]),
    row([5], has_credit: false),
  ]
  expect judge(Table(rows, 6)) == [
    :same_as(1),
    :keep([0, 1]),
    :keep([3, 4]),
    :covered_by([1, 2]),
    :same_as(3),
    :covered_by([2]),
    :catches_nothing,
    :no_credit,
  ]
}

test "a pinned test is never redundant, and stands for those that catch the same bugs" {
  rows: List<Row> = [
    row([0, 1]),
    pinned(row([0, 1], steps: 9)),
    pinned(row([0, 1], steps: 5)),
    row([2]),
    pinned(row([2], steps: 9)),
    row([2, 3]),
    pinned(row([])),
    row([]),
    pinned(row([3], has_credit: false)),
  ]
  expect judge(Table(rows, 4)) == [
    :same_as(2),
    :only_pinned,
    :keep([0, 1]),
    :same_as(4),
    :only_pinned,
    :keep([3]),
    :only_pinned,
    :catches_nothing,
    :no_credit,
  ]
}

type Bug = Int where 0 <= it < 6

test "every reason is true of the table" (lists: List<List<Bug>>) {
  rows = lists.map(list => row(list.map(bug => Int(bug))))
  all = judge(Table(rows, 6))
  for test, each_verdict in all {
    caught = rows[test].fails_on
    match each_verdict {
      :keep(only) => expect not only.is_empty() and only.all(bug => caught.has(bug))
      :no_credit | :only_pinned => expect false
      :catches_nothing => expect caught.is_empty()
      :same_as(other) => expect rows[other].fails_on == caught and all[other] is not :same_as(_)
      :covered_by(others) => {
        expect others.all(other => all[other] is :keep(_))
        expect caught.all(bug => others.any(other => rows[other].fails_on.has(bug)))
      }
    }
  }
}
