// All that a committee is working on.
import ./conditions { Conditions }
import ./tower { Tower }

pub data Study { tower: Tower, conditions: Conditions }
