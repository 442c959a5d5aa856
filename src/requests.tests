import io
import unix { FakeProcess }
import ./fixtures { FakeClient, disk_with_clients, folders, four_cores, standard }
import ./policy { Policy }
import ./store

// Ann is process 50, and Bo is process 60.
const ann = Credentials { process: 50, user: 1000, group: 100 }
const bo = Credentials { process: 60, user: 1001, group: 100 }

fn client_of(peer: Credentials) -> FakeClient {
  FakeClient { peer, umask: "0027", groups: "20 30 ", open_files: 1024 }
}

with Fs, Disk, FileInfo, FileControl = disk_with_clients([ann, bo].map(client_of)),
  Process = FakeProcess.new()

const submission =
  `{"submit":{"method":"hf","size":5,"invocation":{"words":["calc"],"folder":"/"}}}`

fn new_daemon(rules: Policy = standard) -> Supervisor {
  folders.prepare(0)
  Supervisor.open(folders, rules)
}

test "a job gets the account of whoever connected, whatever the request says" {
  var daemon = new_daemon()
  forged = submission.replace(`"size"`, `"account":{"user":0,"group":0},"size"`)
  expect answer(edit daemon, ann, forged) == :ok("1\n")
  expect store.load_order(folders, 1)?.account
    == Account { user: 1000, group: 100, groups: [20, 30], umask: 0o027 }
}

test "a client's groups aren't taken from a stranger that has its number" {
  var daemon = new_daemon()
  expect answer(edit daemon, Credentials { ..ann, process: each(0, 60, 70) }, submission)
    is :refused(_)
}

test "a request can lower its soft limit on open files, but not raise it" {
  (asked, soft) = each(("null", 1024), ("0", 0), ("512", 512), ("2048", 1024), ("9999", 1024))
  var daemon = new_daemon()
  request = submission.replace(`"size"`, "\"open_files\":{asked},\"size\"")
  expect answer(edit daemon, ann, request) == :ok("1\n")
  expect store.load_order(folders, 1) is some(order)
    and order.limits.has(Limit { resource: :files, soft, hard: 4096 })
}

test "a client whose limits can't be read doesn't get the daemon's" {
  var daemon = new_daemon()
  _ = Fs.files.swap_remove("/proc/50/limits")
  expect answer(edit daemon, ann, submission) == :refused("your limits can't be read from /proc")
}

test "a daemon that isn't root runs only its own user's jobs, but answers anyone" {
  var daemon = new_daemon()
  Process.own_user = ann.user
  expect answer(edit daemon, bo, submission) is :refused(_)
  expect answer(edit daemon, ann, submission) == :ok("1\n")
  expect answer(edit daemon, bo, `{"why":1}`) is :ok(_)
  expect answer(edit daemon, bo, `"status"`) is :ok(_)
}

test "a colleague can't cancel a job" {
  var daemon = new_daemon()
  _ = answer(edit daemon, ann, submission)
  expect answer(edit daemon, bo, `{"cancel":1}`) == :refused("job 1 is someone else's")
  expect answer(edit daemon, ann, `{"cancel":1}`) == :ok("")
  expect answer(edit daemon, ann, `{"cancel":1}`) == :refused("job 1 isn't waiting or running")
}

test "a bad submission is refused" {
  (good, bad) = each(
    (`5`, `0`),
    (`"hf"`, `""`),
    (`"hf"`, `"\u001b[2J"`),
    (`["calc"]`, `[]`),
    (`"/"`, `"."`),
    ("}}}", ""),
    (`"size"`, `"open_files":-1,"size"`),
    (`"size"`, `"time_limit":0,"size"`),
    (`"size"`, `"time_limit":-1,"size"`),
  )
  var daemon = new_daemon()
  expect answer(edit daemon, ann, submission.replace(good, bad)) is :refused(_)
  expect daemon.state.queue.waiting.is_empty()
}

fn with_checkpoint(path: Str) -> Text {
  submission.replace(`"size"`, "\"checkpoint\":\"{path}\",\"size\"")
}

test "a checkpoint's path may be as long as Linux allows, and no longer" {
  (size, is_accepted) = each((4095, true), (4096, false), (1_000_000, false))
  var daemon = new_daemon()
  expect (answer(edit daemon, ann, with_checkpoint("/".repeat(size))) is :ok(_)) == is_accepted
}

fn asking(field: Str, value: Str) -> Text {
  submission.replace(`"size"`, "\"{field}\":{value},\"size\"")
}

test "a job may ask for any whole number of cores that the daemon has" {
  (cores, is_accepted) = each(("1", true), ("4", true), ("5", false), ("0", false), ("1.5", false))
  var daemon = new_daemon(four_cores)
  expect (answer(edit daemon, ann, asking("cores", cores)) is :ok(_)) == is_accepted
  expect daemon.state.queue.waiting.is_empty() != is_accepted
}

test "a job that gives its cores gets as many threads, unless its submitter chose a number" {
  (cores, environment, threads) = each(
    ("2", `{}`, "2"),
    ("1", `{}`, "1"),
    ("2", `{"OMP_NUM_THREADS":"1"}`, "1"),
    ("2", `{"OMP_NUM_THREADS":""}`, ""),
    ("null", `{}`, "unset"),
  )
  var daemon = new_daemon(each(standard, four_cores))
  request = asking("cores", cores).replace(`"words"`, "\"environment\":{environment},\"words\"")
  expect answer(edit daemon, ann, request) == :ok("1\n")
  order = store.load_order(folders, 1) else panic("it has no order")
  expect (order.invocation.environment.get("OMP_NUM_THREADS") else "unset") == threads
}

test "a job may declare up to 95% of the budget" {
  (memory, is_accepted) = each((380 << 20, true), ((380 << 20) + 1, false), (-1, false))
  var daemon = new_daemon(Policy { budget: 400 << 20 })
  expect (answer(edit daemon, ann, asking("memory", "{memory}")) is :ok(_)) == is_accepted
  expect daemon.state.queue.waiting.is_empty() != is_accepted
}

fn needs_after_restart() -> Needs {
  new_daemon(Policy { ..standard, cores: 1, time_limit: 1s }).state.queue.waiting[0].needs
}

test "a job keeps its own time limit, or else the one in force when it was submitted" {
  cases: List<(Text, Policy, Duration?)> = [
    ("null", standard, none),
    ("null", Policy { ..standard, time_limit: 2s }, 2s),
    ("10000", Policy { ..standard, time_limit: 2s }, 10s),
  ]
  (asked, rules, limit) = cases[each(0..cases.size)]
  var daemon = new_daemon(rules)
  expect answer(edit daemon, ann, asking("time_limit", asked)) == :ok("1\n")
  expect needs_after_restart().time_limit == limit
}

test "whatever a job asks for comes back exactly after a restart" {
  needs = each(
    Needs { cores: 1, memory: 0, time_limit: 1us },
    Needs { cores: 3, memory: 12 << 30, time_limit: 48h + 1500us },
    Needs { cores: Int.max_value(), memory: 95 << 30, time_limit: forever },
  )
  request = Request.submit(Submission {
    method: "hf",
    size: 5,
    cores: needs.cores,
    memory: needs.memory,
    time_limit: needs.time_limit,
    invocation: Invocation { words: ["calc"], folder: "/" },
  })

  var daemon = new_daemon()
  expect answer(edit daemon, ann, json.encode(request)) == :ok("1\n")
  expect needs_after_restart() == needs
}

test "a job from an earlier release has one core, no declared memory and no time limit" {
  folders.prepare(0)
  io.save(
    folders.state(),
    `{"boot":"first","uptime":0,"queue":{"next_id":2,"waiting":[{"id":1,"owner":0,"method":"hf","size":5}]}}`,
  )
  expect needs_after_restart() == Needs { cores: 1, memory: none, time_limit: none }
}
