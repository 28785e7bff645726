// Short ways to build the program's own values.
import /src/catches { Row }
import /src/projects { Limits, Project }
import /src/runner { Budget, Module }

pub fn project_of(take modules: List<Module>, steps: Int = 100, megabytes: Int = 256) -> Project {
  Project { modules, limits: Limits { budget: Budget { steps, megabytes }, time: 30s } }
}

pub fn row(fails_on: [Int], steps: Int = 1, has_credit: Bool = true) -> Row {
  Row { has_credit, steps, fails_on: Set.of(fails_on) }
}

pub fn pinned(take plain: Row) -> Row { Row { ..plain, is_pinned: true } }
