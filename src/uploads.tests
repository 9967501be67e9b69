import keys
import random
import server/scenarios
import ./helpers {
  admin, listed, load_catalog, load_three_foods, must_load, refusal_of, test_keys, upload,
  with_server,
}

with scenarios
with Keys, keys.KeyChecks = test_keys()

const files: [(Str, Str, Str)] = [
  ("/stores", "store,region", "n1,north"),
  ("/products", "sku,name,category", "tea,Tea,food"),
  ("/margins", "sku,starts,unit_margin", "tea,2026-01-01,1"),
  ("/listings", "sku,store,starts,ends", "tea,n1,2026-01-01,2026-01-31"),
  ("/promotions", "sku,store,starts,ends", "tea,n1,2026-01-01,2026-01-31"),
  ("/sales", "week,sku,store,units", "2027-02-22,tea,n1,0"),
]

const free_text: [Str] = [
  "/stores store", "/stores region", "/products sku", "/products name", "/products category",
]

test "a bad cell is refused with its line, in every column of every file" {
  (path, header, row) = each(files)
  with_server(() => {
    load_catalog()
    for at, column in header.split(',').list() {
      for (odd, is_text) in [("a\u{0}", false), ("x".repeat(501), false), ("0000-01-03", true)] {
        var cells = row.split(',').map(cell => "{cell}")
        cells[at] = odd
        reply = upload(admin(), path, [header, cells.join(",")])
        if is_text and free_text.has("{path} {column}") {
          expect reply.status() == 200
        } else {
          expect reply.status() == 400 and reply.text_at("error").ends_with("on line 2")
        }
      }
    }
  })
}

// The first header has a column that's ignored, so the second may have one anywhere.
test "a later header is refused as one in every file, however it's ordered, spaced or marked" (
  seed: u64,
) {
  set_time_limit(120s)
  with_server(() => {
    load_catalog()
    var rng = random.new(seed)
    for (path, header, row) in files {
      var cells = "{header},note".split(',')
        .map(name => { ["{name}", " {name}\t", "\"{name} \""][rng.below(3)] })

      rng.shuffle(edit cells)
      mark = if rng.below(2) == 0 { "\u{feff}" } else { "" }
      second = "{mark}{cells.join(",")}"
      why = if second.starts_with("\u{feff}\"") {
        "an unquoted cell contains a quote"
      } else {
        "it's a second header"
      }

      expect refusal_of(path, ["{header},note", "{row},", "", second]) == "{why}, on line 4"
    }
  })
}

test "a row that lacks any one of the column names is loaded" {
  with_server(() => {
    must_load("/stores", ["store,region", "store,store", "region,region"])
    must_load("/products", [
      "sku,name,category", "x,name,category", "sku,x,category", "name,sku,Category",
    ])
  })
}

test "a file may have a byte-order mark and CRLF, and its codes are case-sensitive" {
  with_server(() => {
    load_three_foods()
    file = "\u{feff}sku,name,category\r\nTEA,Loud tea,food\r\n"
    expect admin().post("/products", file, :text).int_at("rows") == 1
    expect listed("/products", ["sku", "category"])
      == ["TEA food", "jam food", "oil food", "tea food"]
    expect refusal_of("/sales", ["week,sku,store,units", "2026-06-22,tea,Leeds,1"])
      == "there's no such store, on line 2"
  })
}
