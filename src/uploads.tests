import keys
import server/scenarios
import ./helpers { admin, load_catalog, test_keys, upload, with_server }

with scenarios
with Keys, keys.KeyChecks = test_keys()

const files: [(Str, Str, Str)] = [
  ("/stores", "store,region", "n1,north"),
  ("/products", "sku,name,category", "tea,Tea,food"),
  ("/margins", "sku,starts,unit_margin", "tea,2026-01-01,1"),
  ("/listings", "sku,store,starts,ends", "tea,n1,2026-01-01,2026-01-31"),
  ("/promotions", "sku,store,starts,ends", "tea,n1,2026-01-01,2026-01-31"),
  ("/sales", "week,sku,store,units", "2027-02-22,tea,n1,0"),
]

const free_text: [Str] = [
  "/stores store", "/stores region", "/products sku", "/products name", "/products category",
]

test "a bad cell is refused with its line, in every column of every file" {
  (path, header, row) = each(files)
  with_server(() => {
    load_catalog()
    for at, column in header.split(',').list() {
      for (odd, is_text) in [("a\u{0}", false), ("x".repeat(501), false), ("0000-01-03", true)] {
        var cells = row.split(',').map(cell => "{cell}")
        cells[at] = odd
        reply = upload(admin(), path, [header, cells.join(",")])
        if is_text and free_text.has("{path} {column}") {
          expect reply.status() == 200
        } else {
          expect reply.status() == 400 and reply.text_at("error").ends_with("on line 2")
        }
      }
    }
  })
}
