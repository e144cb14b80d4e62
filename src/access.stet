// The three roles, and who may do what. A handler's first parameter is one of the types here.
import error
import server/http { SignedIn }
import server/verbs
import ./application { Application }

// `number` is how the file of tokens names a role. A higher one doesn't include a lower one.
pub table Role | number: Int {
  searcher     | 1
  conveyancer  | 2
  registrar    | 3
}

// Fails unless the caller has one of these roles, so a token with an unknown role can do nothing.
fn admit_role(by: SignedIn<Text>, allowed: [Role]) -> Role {
  claim succeeds == allowed.any(role => role.number == by.role)
  claim if succeeds { result.number == by.role }

  allowed.first_where(role => role.number == by.role)
    else fail error.forbidden("your role may not do this", code: "wrong_role")
}

pub check AnyRole {}

pub AnyRole is verbs.Caller<Text> {
  checks = ["has a role"]
  fn admit(take by: SignedIn<Text>, _given: (), edit _tx: verbs.NoDatabase) -> AnyRole {
    _ = admit_role(by, [:searcher, :conveyancer, :registrar])
    AnyRole {}
  }
}

pub check Conveyancer { pub by: SignedIn<Text> }

pub Conveyancer is verbs.Caller<Text> {
  checks = ["conveyancer"]
  fn admit(take by: SignedIn<Text>, _given: (), edit _tx: verbs.NoDatabase) -> Conveyancer {
    _ = admit_role(by, [:conveyancer])
    Conveyancer { by }
  }
}

pub check Registrar { pub by: SignedIn<Text> }

pub Registrar is verbs.Caller<Text> {
  checks = ["registrar"]
  fn admit(take by: SignedIn<Text>, _given: (), edit _tx: verbs.NoDatabase) -> Registrar {
    _ = admit_role(by, [:registrar])
    Registrar { by }
  }
}

// Someone who reads applications. A conveyancer sees only their own, and a registrar sees them all.
pub check Practitioner { pub readonly only_conveyancer: Text? }

pub Practitioner is verbs.Caller<Text> {
  checks = ["conveyancer or registrar"]
  fn admit(take by: SignedIn<Text>, _given: (), edit _tx: verbs.NoDatabase) -> Practitioner {
    role = admit_role(by, [:conveyancer, :registrar])
    Practitioner { only_conveyancer: if role is :registrar { none } else { by.id } }
  }
}

pub fn Practitioner.may_see(self, application: Application) -> Bool {
  @only_conveyancer is none or @only_conveyancer == application.conveyancer
}
