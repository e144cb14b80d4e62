// The three roles. A handler's first parameter is one of the types here, or `SignedIn` if any role
// may call it.
import error
import server/http { SignedIn }
import server/verbs

// `number` is how the file of tokens names a role. A higher one doesn't include a lower one.
pub table Role | number: Int {
  searcher     | 1
  conveyancer  | 2
  registrar    | 3
}

pub check Registrar { pub by: SignedIn<Text> }

pub Registrar is verbs.Caller<Text> {
  checks = ["registrar"]
  fn admit(take by: SignedIn<Text>, _given: (), edit _tx: verbs.NoDatabase) -> Registrar {
    if by.role != Role.registrar.number { fail error.forbidden("only a registrar may do this") }
    Registrar { by }
  }
}
