// One clip's takes, and what may be done to them.
import json { Json }
import ./sound { Sound }

pub data Take { number: Size, sound: Sound }

// The original is take 1. Its sound is in the library, so `logged` has only the later ones.
pub type Takes {
  pub readonly logged: List<Take> = [],
  pub readonly in_use: Size = 1,
  pub readonly is_signed_off: Bool = false,
}
  claim every it in @logged { it.number > 1 }
  // allow(slow-guard): Each take is typed in by hand, so a clip has few.
  claim every later in 0..@logged.size {
    every earlier in 0..later { @logged[earlier].number < @logged[later].number }
  }
  claim @in_use == 1 or any it in @logged { it.number == @in_use }

pub Takes is Json

// Where a clip's sound comes from. A previewed one is no take's, since it hasn't been recorded.
pub type Source = original | later_take(Take) | previewed

pub type Change = log(Sound) | use(Size) | delete(Size) | sign_off | withdraw

pub fn Takes.new() -> Takes {
  claim result.logged.is_empty() and result.in_use == 1 and not result.is_signed_off

  Takes {}
}

pub fn Takes.is_untouched(self) -> Bool { @logged.is_empty() and not @is_signed_off }

// The take in use.
pub fn Takes.source(self) -> Source {
  claim if @in_use == 1 {
    result == :original
  } else {
    result is :later_take(it) and it.number == @in_use and @logged.has(it)
  }

  if @in_use == 1 { return :original }
  :later_take(
    @logged.first_where(it => it.number == @in_use) else panic("the take in use is logged")
  )
}

pub fn Takes.sound_in_use(self, original: Sound) -> Sound {
  claim if @in_use == 1 {
    result == original
  } else {
    @logged.has(Take { number: @in_use, sound: result })
  }

  if @source() is :later_take(it) { it.sound } else { original }
}

// One above the highest.
pub fn Takes.next_number(self) -> Size {
  claim result > 1 and every it in @logged { it.number < result }
  claim result == 2 or any it in @logged { it.number == result - 1 }

  (@logged.last()?.number else 1) + 1
}

pub fn Takes.allows(self, change: Change) -> Bool {
  spec numbers = [1] + @logged.map(it => it.number)
  claim if change is :sign_off | :withdraw { result }
  claim if change is :log(_) { result == not @is_signed_off }
  claim if change is :use(number) { result == (not @is_signed_off and numbers.has(number)) }
  claim if change is :delete(number) {
    result == (not @is_signed_off and numbers.has(number) and number != 1 and number != @in_use)
  }

  match change {
    :sign_off | :withdraw => true
    _ if @is_signed_off => false
    :log(_) => true
    :use(number) => number == 1 or @logged.any(it => it.number == number)
    :delete(number) => number != @in_use and @logged.any(it => it.number == number)
  }
}

// Returns false if the change isn't allowed.
pub fn Takes.apply(edit self, change: Change) -> Bool {
  spec before = old self
  claim result == before.allows(change)
  claim if not result { self == before }
  claim if result and change is :log(sound) {
    @logged == before.logged + [Take { number: before.next_number(), sound }]
      and @in_use == before.next_number()
  }

  claim if result and change is :use(number) { @logged == before.logged and @in_use == number }
  claim if result and change is :delete(number) {
    @logged == before.logged.filter(it => it.number != number) and @in_use == before.in_use
  }

  claim @is_signed_off == (change == :sign_off or (before.is_signed_off and change != :withdraw))

  // Nothing happens to the takes of a clip that is or was signed off.
  claim if before.is_signed_off or @is_signed_off {
    @logged == before.logged and @in_use == before.in_use
  }

  // A take is only lost, or renumbered, by deleting it while another is in use.
  claim every it in before.logged {
    @logged.has(it) or (change == :delete(it.number) and it.number != before.in_use)
  }

  if not @allows(change) { return false }

  match change {
    :log(sound) => {
      number = @next_number()
      @logged.push(Take { number, sound })
      @in_use = number
    }
    :use(number) => @in_use = number
    :delete(number) => @logged.retain(it => it.number != number)
    :sign_off => @is_signed_off = true
    :withdraw => @is_signed_off = false
  }

  true
}
