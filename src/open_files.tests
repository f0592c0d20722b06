const plain_info = "pos:\t0\nflags:\t0100001\nmnt_id:\t28\n"

test "reads a descriptor" {
  info = "pos:\t0\nflags:\t02100002\nmnt_id:\t28\nino:\t99\n"
    + "lock:\t1: FLOCK  ADVISORY  WRITE 412 fe:00:99 0 EOF\n"
  file = FileId { mount: 28, inode: 99 }
  expect parse_descriptor(3, info)
    == Descriptor { number: 3, file, closes_on_exec: true, is_locked: true }
  expect parse_descriptor(3, info.replace("WRITE", "READ"))?.is_locked == false
}

test "an older kernel gives no inode" {
  expect parse_descriptor(1, plain_info) == Descriptor { number: 1, file: none }
  expect parse_descriptor(1, "") is none
}

fn Listeners.has_inode(self, inode: u64, mount: u64 = 9) -> Bool {
  @has(Descriptor { number: 3, file: FileId { mount, inode } })
}

test "only sockets that wait for callers count" {
  var listeners = Listeners.new("28 1 254:0 / / rw - ext4 /dev/root rw\n")
  listeners.add_table(:tcp, """
    sl local_address rem_address st tx_queue rx_queue tr tm->when retrnsmt uid timeout inode
    0: 0100007F:1F90 00000000:0000 0A 00000000:00000000 00:00000000 00000000 0 0 501 1
    1: 0100007F:D001 0100007F:1F90 01 00000000:00000000 00:00000000 00000000 0 0 502 1
    """)
  listeners.add_table(:unix, """
    Num RefCount Protocol Flags Type St Inode Path
    0000000000000000: 00000002 00000000 00010000 0001 01 503 /run/a b
    0000000000000000: 00000003 00000000 00000000 0001 03 504
    """)

  expect listeners.has_inode(501) and listeners.has_inode(503)
  expect not listeners.has_inode(502) and not listeners.has_inode(504)
  expect not listeners.has_inode(501, mount: 28)
}
