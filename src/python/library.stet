// What Python's built-ins and well-known libraries do with files. Nothing is assumed of the rest.
//
// Every list of the library's names belongs here. Other modules only name a single function or
// method, where they follow its call step by step, as they do `len` or `addHandler`.
part library/methods
part library/collections
part library/logging
part library/managers
part library/processes

import ./facts { Bound, Constant }

pub type Behavior =
  | opens(Opener)
  | wraps           // Closing its result closes its first argument.
  | manages         // The same, and a `with` on its result calls that argument's close().
  | closes          // It closes its first argument.
  | borrows         // It neither closes nor keeps a file that it's given.
  | borrows_first   // The same, but it may return or keep its other arguments.
  | borrows_safely  // The same, and it's taken never to raise.
  | computes        // It borrows safely, changes nothing, and gives the same answer each time.
  | converts        // The same, but it raises if its input is bad.
  | makes_opener    // Its result opens files when the library calls it.
  | closes_current_input
  | makes_path
  | makes_manager  // It can't fail.
  | makes_buffer   // It makes a file in memory, which needn't be closed.
  | exits
  | halts
  | runs_hidden_code
  | lists_variables

// The kinds of call that open something. Losing it is a leak if the kind `is_sure`, and otherwise
// is only listed as unexamined. One that `may_keep` a file that it's given raises a doubt.
pub table Opener      | is_sure: Bool | may_keep: Bool | closers: Str {
  // Given a descriptor, it takes that over.
  file                | true          | false          | "close __exit__"
  // Given an open file, it opens nothing, and leaves that one open.
  archive             | true          | false          | "close __exit__"
  descriptor          | true          | false          | "close __exit__"
  descriptor_and_path | true          | false          | "close __exit__"
  two_descriptors     | true          | false          | "close __exit__"
  connection          | true          | false          | "close"
  log_handler         | true          | false          | "close __exit__"
  // It's false while it's empty.
  shelf               | true          | false          | "close __exit__"
  // It opens nothing unless it's given a pipe.
  process             | false         | false          | "communicate __exit__"
  // It may or may not hold a file open, as anything that's called `open` may.
  unsure              | false         | true           | "close __exit__"
  borrower            | false         | false          | "close __exit__"
  // fileinput.close() closes it too.
  current_input       | false         | true           | "close __exit__"
  // It's false while it's empty.
  collection          | false         | true           | "close __exit__"
  memory_map          | false         | false          | "close __exit__"
  // Given an open file, it opens nothing.
  reader              | false         | true           | "close __exit__"
  client              | false         | true           | "close quit __exit__"
  // Its close() only closes a folder of mail.
  imap_client         | false         | true           | "logout shutdown __exit__"
  server              | false         | true           | "server_close __exit__"
  pool                | false         | true           | "close terminate shutdown __exit__"
  registry_key        | false         | true           | "close Close __exit__"
  pair                | false         | true           | "close __exit__"
  first_of_pair       | false         | true           | "close __exit__"
  second_of_pair      | false         | true           | "close __exit__"
}

pub fn Opener.is_closed_by(self, method: Str) -> Bool { is_among(method, @closers) }

// Whether it opens nothing if it's given a stream, and leaves that stream open.
pub fn Opener.unpacks(self) -> Bool { self is :archive | :reader }

// The name of its first parameter, and the value for that with which it opens nothing.
pub fn Opener.in_memory(self) -> (Text, Constant)? {
  match self {
    :connection => ("database", :text(":memory:"))
    :memory_map => ("fileno", :number(-1))
    else => none
  }
}

// Where the handles are in what an opener returns.
pub type Handles = alone | first_of_pair | second_of_pair | both_of_pair

pub table handles_of(opener: Opener) -> Handles {
  :descriptor_and_path or :first_of_pair => :first_of_pair
  :second_of_pair                        => :second_of_pair
  :two_descriptors or :pair              => :both_of_pair
  else                                   => :alone
}

pub fn Opener.surely_has(self, attribute: Str) -> Bool {
  match self {
    :file => attribute is "close" | "read" | "write"
    :archive | :connection | :log_handler | :shelf => attribute == "close"
    else => false
  }
}

pub fn is_path_class(name: Str) -> Bool {
  is_among(name, "str bytes os.PathLike pathlib.Path pathlib.PurePath")
}

pub fn is_closing_method(name: Str) -> Bool { Opener.all.any(opener => opener.is_closed_by(name)) }

const known: List<(Behavior, Text)> = [
  (
    :opens(:file),
    """
      open file io.open io.FileIO io.open_code os.fdopen os.popen codecs.open tokenize.open
      tempfile.TemporaryFile tempfile.NamedTemporaryFile pathlib.Path.open
      """,
  ),
  (
    :opens(:log_handler),
    """
      logging.FileHandler logging.handlers.RotatingFileHandler
      logging.handlers.TimedRotatingFileHandler logging.handlers.WatchedFileHandler
      """,
  ),
  (:opens(:shelf), "shelve.open dbm.open"),
  (
    :opens(:archive),
    """
      gzip.open gzip.GzipFile bz2.open bz2.BZ2File lzma.open lzma.LZMAFile zipfile.ZipFile
      tarfile.open tarfile.TarFile tarfile.TarFile.open wave.open
      """,
  ),
  (
    :opens(:connection),
    "sqlite3.connect sqlite3.Connection sqlite3.dbapi2.connect sqlite3.dbapi2.Connection",
  ),
  (:opens(:descriptor), "os.open os.dup"),
  (:opens(:descriptor_and_path), "tempfile.mkstemp"),
  (:opens(:two_descriptors), "os.pipe os.pipe2 os.openpty pty.openpty"),
  (
    :opens(:process),
    """
      subprocess.Popen asyncio.create_subprocess_exec asyncio.create_subprocess_shell
      asyncio.subprocess.create_subprocess_exec asyncio.subprocess.create_subprocess_shell
      """,
  ),
  (
    :opens(:unsure),
    """
      asyncio.new_event_loop asyncio.Runner asyncio.SelectorEventLoop asyncio.ProactorEventLoop
      asyncio.start_server asyncio.start_unix_server asyncore.file_dispatcher
      asyncore.file_wrapper distutils.text_file.TextFile fileinput.FileInput
      http.client.HTTPConnection http.client.HTTPSConnection importlib.resources.open_binary
      importlib.resources.open_text logging.handlers.BaseRotatingHandler
      logging.handlers.DatagramHandler logging.handlers.SocketHandler
      logging.handlers.SysLogHandler msvcrt.open_osfhandle multiprocessing.Queue
      multiprocessing.JoinableQueue multiprocessing.SimpleQueue multiprocessing.connection.Client
      multiprocessing.connection.Listener multiprocessing.shared_memory.SharedMemory
      ossaudiodev.openmixer pty.slave_open select.devpoll select.epoll select.kqueue
      selectors.DefaultSelector selectors.DevpollSelector selectors.EpollSelector
      selectors.KqueueSelector smtpd.SMTPServer smtpd.DebuggingServer smtpd.PureProxy
      socket.socket socket.SocketType socket.create_connection socket.create_server socket.dup
      socket.fromfd socket.fromshare ssl.wrap_socket telnetlib.Telnet
      tempfile.SpooledTemporaryFile urllib.request.urlopen xmlrpc.client.Server
      xmlrpc.client.ServerProxy h5py.File pandas.ExcelFile pandas.ExcelWriter pandas.HDFStore
      """,
  ),
  (:opens(:borrower), "os.scandir posix.scandir os.eventfd os.memfd_create os.pidfd_open"),
  (:opens(:memory_map), "mmap.mmap"),
  (
    :opens(:reader),
    """
      aifc.Aifc_read aifc.Aifc_write sunau.Au_read sunau.Au_write wave.Wave_read wave.Wave_write
      tarfile.TarFile.taropen tarfile.TarFile.gzopen tarfile.TarFile.bz2open
      tarfile.TarFile.xzopen xml.dom.pulldom.parse xml.etree.ElementTree.iterparse
      xml.etree.cElementTree.iterparse zipfile.Path zipfile.PyZipFile
      """,
  ),
  (:opens(:current_input), "fileinput.input"),
  (:opens(:collection), "mailbox.mbox mailbox.MMDF mailbox.Babyl shelve.DbfilenameShelf"),
  (
    :opens(:client),
    """
      ftplib.FTP ftplib.FTP_TLS nntplib.NNTP nntplib.NNTP_SSL poplib.POP3 poplib.POP3_SSL
      smtplib.SMTP smtplib.SMTP_SSL smtplib.LMTP
      """,
  ),
  (:opens(:imap_client), "imaplib.IMAP4 imaplib.IMAP4_SSL imaplib.IMAP4_stream"),
  (
    :opens(:server),
    """
      http.server.HTTPServer http.server.ThreadingHTTPServer socketserver.TCPServer
      socketserver.UDPServer socketserver.UnixStreamServer socketserver.UnixDatagramServer
      socketserver.ForkingTCPServer socketserver.ForkingUDPServer socketserver.ThreadingTCPServer
      socketserver.ThreadingUDPServer socketserver.ThreadingUnixStreamServer
      socketserver.ThreadingUnixDatagramServer wsgiref.simple_server.WSGIServer
      wsgiref.simple_server.make_server xmlrpc.server.SimpleXMLRPCServer
      xmlrpc.server.MultiPathXMLRPCServer xmlrpc.server.DocXMLRPCServer
      """,
  ),
  (
    :opens(:pool),
    """
      concurrent.futures.ProcessPoolExecutor concurrent.futures.process.ProcessPoolExecutor
      multiprocessing.Manager multiprocessing.Pool multiprocessing.dummy.Pool
      multiprocessing.pool.Pool multiprocessing.pool.ThreadPool
      """,
  ),
  (
    :opens(:registry_key),
    """
      winreg.ConnectRegistry winreg.CreateKey winreg.CreateKeyEx winreg.OpenKey winreg.OpenKeyEx
      """,
  ),
  (
    :opens(:pair),
    """
      multiprocessing.Pipe multiprocessing.connection.Pipe socket.socketpair
      """,
  ),
  (:opens(:first_of_pair), "pty.master_open"),
  (
    :opens(:second_of_pair),
    """
      asyncio.open_connection asyncio.open_unix_connection os.forkpty pty.fork
      """,
  ),
  (
    :wraps,
    "io.TextIOWrapper io.BufferedReader io.BufferedWriter io.BufferedRandom codecs.EncodedFile",
  ),
  (:manages, "contextlib.closing"),
  (:converts, "int float"),
  (:borrows_first, "next dict sum min max"),
  (:closes, "os.close socket.close winreg.CloseKey"),
  (:closes_current_input, "fileinput.close"),
  (
    :borrows,
    """
      print list tuple set sorted any all enumerate zip map filter repr format
      range webbrowser.open time.sleep configparser.ConfigParser
      xml.etree.ElementTree.parse xml.dom.minidom.parse collections.Counter
      itertools.islice itertools.chain itertools.groupby itertools.zip_longest itertools.takewhile
      itertools.dropwhile
      """,
  ),
  (
    :borrows_safely,
    """
      id time.time time.monotonic time.perf_counter datetime.datetime.now os.path.exists
      os.path.isfile os.path.isdir
      """,
  ),
  (
    :computes,
    """
      len str bool abs type isinstance hasattr callable os.getenv os.environ.get
      os.path.join os.path.basename os.path.dirname os.path.splitext
      """,
  ),
  (
    :makes_path,
    """
      pathlib.Path pathlib.PosixPath pathlib.WindowsPath pathlib.Path.home pathlib.Path.cwd
      """,
  ),
  (:makes_manager, "contextlib.suppress contextlib.ExitStack contextlib.AsyncExitStack"),
  (:makes_opener, "argparse.FileType"),
  (:makes_buffer, "io.StringIO io.BytesIO"),
  (:exits, "sys.exit exit quit"),
  (:halts, "os._exit os.abort"),
  (:runs_hidden_code, "exec eval execfile"),
  (:lists_variables, "locals globals vars"),
]

const by_name: Map<Text, Behavior> = Map.of_pairs(
  known.flat_map(((behavior, names)) => names.words().map(name => ("{name}", behavior)))
)

const borrowing_modules = """
  csv fcntl hashlib json marshal numpy pandas pickle plistlib pprint re shutil subprocess
  toml tomllib traceback yaml
  """

// `name` is a full name, such as "gzip.open", or a built-in's.
pub fn behavior(name: Str) -> Behavior? {
  plain = name.trim_prefix("builtins.")
  if by_name.get(plain) is some(listed) { return listed }

  (module, some(rest)) = plain.cut('.') else return none
  if module == "logging" and is_among(rest, "debug info warning error exception critical") {
    return :borrows_safely
  }

  if module == "os" and rest != "closerange" or is_among(module, borrowing_modules) {
    return :borrows
  }

  if plain.ends_with(".open") or ends_with_opener(rest) { :opens(:unsure) } else { none }
}

// A module may be reached through a script that imports it, as in `util.sqlite3.connect`.
fn ends_with_opener(name: Str) -> Bool {
  name.cut('.').1 is some(rest) and (is_listed_opener(name) or ends_with_opener(rest))
}

// Whether it's known to open something, and isn't just called `open`.
pub fn is_listed_opener(name: Str) -> Bool {
  by_name.get(name.trim_prefix("builtins.")) is some(:opens(_) | :makes_opener)
}

// Whether the module is still recognized when a call imports it, as `__import__("os")` does.
pub fn is_known_by_call(module: Str) -> Bool {
  is_among(module, "argparse fileinput mailbox os sqlite3 subprocess")
}

// Whether it leaves a collection's items where they are.
pub fn is_glance(function: Str) -> Bool { function is "len" | "print" | "str" | "repr" }

pub fn tests_class(function: Str) -> Bool { function is "type" | "callable" }

pub fn decodes(function: Str, argument_count: Int) -> Bool {
  function == "str" and argument_count > 1
}

// `min(a, b)` returns one of them, where `min(a)` only reads it.
pub fn chooses(function: Str, argument_count: Int) -> Bool {
  function is "min" | "max" and argument_count > 1
}

pub fn names_first_parameter(keyword: Str) -> Bool {
  is_among(keyword, "buffer f fd file filename name raw source thing")
}

pub table fileobj_position(opener: Str) -> Int? {
  "gzip.GzipFile" => 3
  "tarfile.open" or "tarfile.TarFile" or "tarfile.TarFile.open" => 2
  else            => none
}

pub fn is_class_name(name: Str) -> Bool { name.trim_chars("_").get(0) is some('A'..='Z') }

pub fn is_among(word: Str, words: Str) -> Bool { words.words().has(word) }

expect behavior("builtins.open") == :opens(:file)
expect behavior("PIL.Image.open") == :opens(:unsure)
expect behavior("webbrowser.open") == :borrows
expect behavior("json.load") == :borrows
expect behavior("os.close") == :closes
expect behavior("os.closerange") is none
expect behavior("logging.StreamHandler") is none
expect behavior("json") is none
expect by_name.size == known.sum(((_, names)) => names.words().count())
