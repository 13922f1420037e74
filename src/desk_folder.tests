import system { FakeDisk }

with Fs, Disk, FileInfo, FileControl = FakeDisk.new()

test "each file is saved under the name that its warnings give" {
  file = each(SavedFile.all)
  DeskFolder(".").save(file, "saved")
  expect io.list_names(".") == [file.file_name]
}
