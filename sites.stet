// Groups pits into sites. Pits with exactly the same name are one site, and a pit with an empty
// name is a site of its own.

part of snowpack

// A survey's pits, and the id of each one's site. The ids are worked out once, so that names, which
// may be long, needn't be compared again for each reading.
type Sites { pits: [Pit], ids: List<Size> } where ids.size == pits.size
  claim are_site_ids(@ids, @pits)

// A site's id is the index of its first pit.
fn Sites.new(pits: [Pit]) -> Sites {
  claim identical(result.pits, pits)

  var ids = List<Size>(), by_name = Map<Text, Size>()
  for index, pit in pits {
    invariant every name, id in by_name { id < index and pits[id].name == name }
    invariant every done, id in ids {
      if pits[done].name == "" { id == done } else { by_name.get(pits[done].name) == id }
    }

    ids.push(if pit.name.is_empty() { index } else { by_name.get_or_insert(pit.name, index) })
  }

  Sites { pits, ids }
}
