// Short ways for tests to write the register's values.
import ./names { Reference }
import ./share { Share }
import ./title { Holding }

pub fn reference(text: Str) -> Reference { Reference.of(text) else panic("that's a reference") }
pub fn fraction(text: Str) -> Share { Share.read(text) else panic("that's a share") }

pub fn holding(owner: Str, share: Str) -> Holding {
  Holding { owner: reference(owner), share: fraction(share) }
}
