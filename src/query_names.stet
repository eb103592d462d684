// The server library skips a name in a query that the handler doesn't read, so a misspelt one would
// get the answer to another question.
import error
import url
import server/http { Input, Request }

// Refuses a query that has any name but the fields of `Read`, which is a record or a tuple of them.
// A GET's handler lists its query inputs here. It takes this ahead of them, so that a misspelt name
// is reported, and not the one that it leaves missing.
pub data Only<Read> {}

pub Only<Read: HasNames> is Input {
  source = :request
  fn read(request: Request, _name: Str) -> Only<Read> {
    (_, query) = request.target().cut('?')
    taken = Read.names()
    for param in url.parse_query(query else "") {
      if not taken.has(param.name) {
        fail error.with_field(error.bad_request("this route doesn't take that name"), param.name)
      }
    }

    Only {}
  }
}

pub trait HasNames { names() -> List<Text> }

every tuple type is HasNames {
  fn names() -> List<Text> {
    var all = List<Text>()
    for part<Query> in Self { all.append(Query.names()) }
    all
  }
}

every record of Any is HasNames {
  fn names() -> List<Text> {
    var fields = List<Text>()
    for field in Self { fields.push(field.name) }
    fields
  }
}
