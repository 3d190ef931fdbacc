// The kraken's arms, which are known by the letters A to Z.
import bytes { Bytes }

pub const arm_count = 26

pub data Arm { index: Int } where 0 <= index < arm_count

pub Arm is Ordered

pub Arm is Bytes

pub Arm is Shown {
  fn text(self) -> Text { "{Char(u8(65 + @index))}" }
}

pub const all_arms: List<Arm> = List.filled_by(arm_count, index => Arm { index })

pub fn from_letter(letter: u8) -> Arm? {
  if letter.is_letter() { Arm { index: Int(letter.lower_ascii()) - 97 } } else { none }
}

expect all_arms.all(arm => from_letter("{arm}"[0]) == arm)
expect from_letter('z') == all_arms[25] and from_letter('[') is none
