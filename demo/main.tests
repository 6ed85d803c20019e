import system { FakeLog, FakeStdout }

test "the migration goes offline without its link, and is stuck without backups too" {
  var stdout = FakeStdout.new()
  code = with Console = edit stdout, Log = FakeLog.new() { main() }
  expect code == 0

  printed = stdout.out.utf8_lossy()
  (recovered, stuck) = printed.cut_text("== The backups are lost too")
  expect recovered.contains("did stop(database)\ndid restore_backup(database)\n")
  expect recovered.ends_with("did power_off_old_server\n\n")
  expect stuck is some(report)
    and not report.contains("did stop")
    and report.contains("restore_backup(database) was refused: the backups can't be read")
}
