// Who works where in each hour of the week. Every player may know this too.
import json { Json }
import ./factory { Day, Machine, Room }

pub const hours_in_shift = 8
pub type Hour = Int where 0 <= it < hours_in_shift
pub const hours: [Hour; hours_in_shift] = [0, 1, 2, 3, 4, 5, 6, 7]

pub table Worker | role: Str {
  ada            | "sawyer"
  ben            | "router operator"
  cleo           | "sander"
  dev            | "finisher"
  eli            | "assembler"
  fay            | "storekeeper"
  gus            | "apprentice"
  hana           | "clerk"
}

pub Worker is Json

pub table Task | room: Room | machine: Machine? {
  chip         | :store     | :chipper
  stock        | :store     | none
  saw          | :mill      | :rip_saw
  rout         | :mill      | :router
  stack        | :mill      | none
  belt         | :sanding   | :belt_sander
  finish       | :sanding   | :hand_sander
  inspect      | :sanding   | none
  trim         | :assembly  | :trimmer
  glue         | :assembly  | none
  desk         | :office    | none
  rest         | :canteen   | none
}

pub Task is Json

pub type Weekday = monday | tuesday | wednesday | thursday | friday
pub Weekday is Json

pub fn weekday_of(day: Day) -> Weekday { Weekday.all[(day - 1) % 5] }

// Several people's weeks are uneven, so that one sample can give the wrong idea of them.
pub table tasks_of(worker: Worker, weekday: Weekday) -> [Task; hours_in_shift] {
  :ada  | :friday               => [:saw, :saw, :stack, :stock, :rest, :stack, :chip, :stock]
  :ada  | _                     => [:saw, :saw, :stack, :saw, :rest, :saw, :saw, :stack]
  :ben  | :monday               => [:desk, :stack, :rout, :rout, :rest, :stack, :rout, :glue]
  :ben  | _                     => [:stack, :rout, :rout, :rout, :rest, :rout, :stack, :rout]
  :cleo | :wednesday            => [:belt, :belt, :glue, :rest, :glue, :trim, :glue, :glue]
  :cleo | _                     => [:belt, :belt, :inspect, :rest, :belt, :belt, :glue, :belt]
  :dev  | :monday or :tuesday   => [:glue, :finish, :finish, :rest, :finish, :glue, :glue, :finish]
  :dev  | _                     => [:finish, :finish, :finish, :rest, :finish, :finish, :inspect, :finish]
  :eli  | :thursday or :friday  => [:trim, :trim, :trim, :glue, :rest, :trim, :trim, :trim]
  :eli  | _                     => [:glue, :trim, :trim, :glue, :rest, :glue, :trim, :trim]
  :fay  | :tuesday or :thursday => [:chip, :chip, :chip, :rest, :chip, :chip, :chip, :stock]
  :fay  | _                     => [:stock, :desk, :chip, :rest, :stock, :stack, :stock, :chip]
  :gus  | :monday               => [:stack, :saw, :saw, :stack, :rest, :saw, :stack, :chip]
  :gus  | :tuesday              => [:stock, :chip, :chip, :rout, :rest, :rout, :stack, :stack]
  :gus  | :wednesday            => [:inspect, :belt, :belt, :belt, :rest, :belt, :belt, :inspect]
  :gus  | :thursday             => [:glue, :finish, :finish, :finish, :rest, :trim, :trim, :glue]
  :gus  | :friday               => [:glue, :glue, :stock, :chip, :rest, :chip, :chip, :stock]
  :hana | _                     => [:desk, :desk, :stock, :desk, :desk, :rest, :inspect, :desk]
}

// A machine runs while anyone is working at it.
pub fn is_running(machine: Machine, weekday: Weekday, hour: Hour) -> Bool {
  Worker.all.any(worker => tasks_of(worker, weekday)[hour].machine == machine)
}
