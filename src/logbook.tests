import system { FakeDisk }
import ./desk { Invalid }
import ./samples { noon, patrol, speed }

with Fs, Disk, FileInfo, FileControl = FakeDisk.new()

fn with_one_restriction() -> Logbook {
  var log = open(DeskFolder("."))
  log.record([Entry(noon(), :imposed, 1, speed(20, 0, 1800))])
  log
}

test "the log is a plain table, and reads back as the same register" {
  var log = with_one_restriction()
  log.record([Entry(noon(), :imposed, 2, patrol(0, 50))])
  log.record([Entry(noon() + 5m, :inspected, 1, speed(20, 0, 1800))])
  log.record([Entry(noon() + 6m, :lifted, 2, patrol(0, 50))])

  expect open(DeskFolder(".")).register == log.register
  expect io.read_text("log.csv").lines() == [
    "time,action,number,from,to,measure",
    "2027-07-01T12:00:00.000Z,imposed,1,0m0000y,1m0040y,20 mph",
    "2027-07-01T12:00:00.000Z,imposed,2,0m0000y,0m0050y,patrol",
    "2027-07-01T12:05:00.000Z,inspected,1,0m0000y,1m0040y,20 mph",
    "2027-07-01T12:06:00.000Z,lifted,2,0m0000y,0m0050y,patrol",
  ]
}

test "a lift that can't be saved doesn't happen, and can be tried again" {
  var log = with_one_restriction()
  lift = Entry(noon(), :lifted, 1, speed(20, 0, 1800))
  Fs.free_bytes = 0
  expect log.record([lift]) fails io.Error { reason: :full, .. }
  expect log.register.orders.size == 1 and open(DeskFolder(".")).register == log.register

  Fs.free_bytes = 100_000
  log.record([lift])
  expect open(DeskFolder(".")).register.orders.is_empty()
}

test "a power cut loses nothing that was recorded" {
  var log = with_one_restriction()
  Disk.power_loss_after = each(0..10)
  log.record([Entry(noon(), :imposed, 2, patrol(0, 50))]) catch io.Error(_) {}
  Disk.restart(each(0..10))
  expect open(DeskFolder(".")).register.orders.first_items(log.register.orders.size)
    == log.register.orders
}

test "entries that are recorded together are all kept, or none of them is" {
  var log = with_one_restriction()
  log.record([Entry(noon(), :imposed, 2, patrol(0, 50))])
  lifts = log.register.orders.map(order => Entry(noon(), :lifted, order.number, order.precaution))
  Disk.power_loss_after = each(0..10)
  log.record(lifts) catch io.Error(_) {}
  Disk.restart(each(0..10))
  expect (log.register.orders.size, open(DeskFolder(".")).register.orders.size) is (0, 0)
    | (2, 0)
    | (2, 2)
}

test "a damaged or unreadable log isn't taken for an empty one" {
  _ = with_one_restriction()
  saved = io.read_text("log.csv")
  io.save("log.csv", saved.replace(each("mph", "imposed", saved[..]), each("", "lifted")))
  expect open(DeskFolder(".")) fails Invalid { file: "log.csv", .. }

  io.save("log.csv", saved)
  Fs.denied = ["log.csv"]
  expect open(DeskFolder(".")) fails Invalid { file: "log.csv", .. }
}
