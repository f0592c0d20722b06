// A process's open files, as /proc/PID/fdinfo and the kernel's tables of sockets describe them.

// Names an open file, a pipe or a socket.
pub data FileId { mount: u64, inode: u64 }

pub data Descriptor {
  number: Int,
  file: FileId?,  // none before Linux 5.14
  closes_on_exec: Bool = false,
  is_locked: Bool = false,  // by an exclusive lock
}

const close_on_exec_flag = 0o2000000

pub fn parse_descriptor(number: Int, info: Str) -> Descriptor? {
  mount = try field(info, "mnt_id:")?.to_u64()
  flags = try field(info, "flags:")?.parse_digits(8)
  Descriptor {
    number,
    file: if field(info, "ino:")?.to_u64() is some(inode) { FileId { mount, inode } } else { none },
    closes_on_exec: (flags & close_on_exec_flag) != 0,
    is_locked: info.lines().any(line => line.starts_with("lock:") and line.words().has("WRITE")),
  }
}

fn field(info: Str, label: Literal) -> Str? {
  line = try info.split('\n').first_where(each => each.starts_with(label))
  line.trim_prefix(label).trim()
}

const state_column = 3

pub table Protocol | inode_column: Size | serving_state: Str {
  tcp              | 9                  | "0A"
  tcp6             | 9                  | "0A"
  udp              | 9                  | "07"  // bound, and not connected
  udp6             | 9                  | "07"
  unix             | 6                  | "00010000"
}

// The sockets that are waiting for callers.
pub type Listeners { inodes: Set<u64> = Set(), visible_mounts: Set<u64> }

pub fn Listeners.new(mount_info: Str) -> Listeners {
  Listeners {
    visible_mounts: Set.of(mount_info.lines().filter_map(line => line.cut(' ').0.to_u64())),
  }
}

// `table` is a file of /proc/net.
pub fn Listeners.add_table(edit self, protocol: Protocol, table: Str) {
  for line in table.lines() {
    columns = line.words().list()
    if columns.get(state_column) != protocol.serving_state { continue }
    if columns.get(protocol.inode_column)?.to_u64() is some(inode) { @inodes.add(inode) }
  }
}

// A file on a disk may have the same inode number as a socket, whose mount is never visible.
pub fn Listeners.has(self, descriptor: Descriptor) -> Bool {
  descriptor.file is some(file) and @inodes.has(file.inode) and not @visible_mounts.has(file.mount)
}
