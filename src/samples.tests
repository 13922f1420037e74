// Values that the tests share.
import ./precaution { Mph, Precaution }
import ./track { Span, Yards }

pub fn speed(mph: Mph, from: Yards, to: Yards) -> Precaution {
  Precaution { span: Span { from, to }, measure: :speed(mph) }
}

pub fn patrol(from: Yards, to: Yards) -> Precaution {
  Precaution { span: Span { from, to }, measure: :patrol }
}
