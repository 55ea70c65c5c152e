// Collects a song's marks as it's read. A jump may name a mark that's only placed further on.
import ./problem { Problem }
import ./song { Mark, MarkId, Spot }
import ./tokens { Token }

type Entry { name: Text, first_mention: Size, mark: Mark? = none }

pub type MarkTable { entries: List<Entry> = [], ids: Map<Text, MarkId> = Map() }

pub fn MarkTable.new() -> MarkTable { MarkTable {} }

pub fn MarkTable.mention(edit self, name: Token) -> MarkId {
  if @ids.get(name.text) is some(id) { return id }

  id = MarkId(@entries.size)
  @entries.push(Entry { name: name.text, first_mention: name.offset })
  @ids[name.text] = id
  id
}

pub fn MarkTable.place(edit self, name: Token, spot: Spot) {
  id = @mention(name)
  edit entry = @entries[Int(id)]
  if entry.mark is not none {
    fail name.problem("there's already a mark named {name.text}")
  }

  entry.mark = Mark { name: name.text, spot, offset: name.offset }
}

// Returns the marks in the order of their ids.
pub fn MarkTable.finish(self) -> List<Mark> {
  var marks = List<Mark>()
  for Entry { name, first_mention, mark } in @entries {
    marks.push(mark
      else fail Problem { offset: first_mention, message: "there's no mark named {name}" })
  }

  marks
}
