// These tests open journals that earlier versions wrote.
import codec
import system { FakeDisk }
import ./database { Database, ask, create, open }

with Fs, Disk, FileInfo, FileControl = FakeDisk.new()

// A killed run of the first version left this. It has a snapshot with four placeholders, and then
// an entry with each kind of change that there was.
const first_version_journal = """
  f2e543809e4e3e3d8d0000000000000084b66ddc973fbfa7f90462456e6f7274680683f812864ef88967c1c43e00c1c4
  3e00c1c43e00c1915ac3b154011864186ec1915ac3b154001864186ec1915ac3b1540219f40119fb01c1915ac3b15404
  19f40119fb01038456450462e7c9a1dd040000006443616e6e83fb601167c57903456e6f727468186e42626f83fb6011
  67c57905456e6f72746819fb01cedb080df2e543809e4e3e3d560000000000000067c1b7e3c3c36542637945736f7574
  6800c1b7e3c27bbc42637904c11a6dc12d9645736f757468c1b7e3c1cd5645736f757468c11a6dc1fb6042626fc1b7e3
  c2128f42626f02c1b7e3c25f1843616e6e45736f757468a0200d4b
  """

fn open_journal(hex: Str) -> Database {
  create("db", 10)
  Fs.files["db/journal"] = codec.from_hex(hex.replace("\n", "")) else panic("it's hex")
  open("db")
}

test "a journal of the first version opens, with its placeholders unevaluated" {
  var database = open_journal(first_version_journal)
  expect ask(edit database, "report") == """
    transactions: 9
    placeholders: 9
      done for reads: 2
      done for the depth limit: 3
      postponed: 3
      made unnecessary: 1
    longest chain: 2
    depth limit: 3

    """
  expect ask(edit database, "read usage ann") == "usage ann 10 (evaluated 1)\n"
  expect ask(edit database, "read total north") == "total north 2 (evaluated 1)\n"
  expect ask(edit database, "read total south") == "total south 10 (evaluated 1)\n"
  expect ask(edit database, "read periods north") == "periods north\n"
}

// A killed run of the second version left this. It has a snapshot with two closed periods, and then
// an entry with each kind of change that came with them.
const second_version_journal = """
  f1de25ff53bd30b3ba00000000000000858e0eb66ddc973fbfa7f962456e6f72746864436a616e832d96adc755fd0562
  43616e6e040443666562832d96adc755fd096243616e6e08060662456e6f7274680a83f812864ef8896cc1c43e00c1c4
  3e00c1915ac3b154010001c1915ac3b154000001c1915ac3b154020103c1915ac3b154030103c1c43e00c1c43e00c191
  5ac3b154070306c1915ac3b154060306c1c43e00c1c43e00048456450462e7c9a1dd060000006243616e6e83fb601167
  c5790b456e6f7274680698515871f1de25ff53bd30b35f0000000000000067c1b7e3c27bbc43616e6e0ac1b7e3c2e81c
  456e6f727468436d6172c223e143616e6e436d6172c11a6dc2d8c4456e6f727468436d6172c2adc7456e6f7274684366
  6562c1b7e3c24019456e6f72746843666562c1b7e3c27bbc43616e6e0f1db9527d
  """

test "a journal of the second version opens, with its limit and its periods" {
  var database = open_journal(second_version_journal)
  expect ask(edit database, "report") == """
    transactions: 10
    placeholders: 10
      done for reads: 4
      done for the depth limit: 0
      postponed: 6
      made unnecessary: 0
    longest chain: 2
    depth limit: 4

    """
  expect ask(edit database, "read periods north") == "periods north jan mar\n"
  expect ask(edit database, "read bills north jan")
    == "bill ann jan 3 (evaluated 2)\ntotal north jan 3 (evaluated 2)\n"
  expect ask(edit database, "read total north") == "total north 5 (evaluated 1)\n"
}
