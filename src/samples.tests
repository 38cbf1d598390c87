// Made-up inputs that the tests share.

import ./tables { Ages, Rate, Row }

pub fn ages(first: Int, last: Int) -> Ages { Ages { first, last } }

pub fn row(first: Int, last: Int, rate: Rate) -> Row { Row { ages: ages(first, last), rate } }
