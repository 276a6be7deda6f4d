// Which machine is on the bench, and what's being done to it.
import ../rules/address { Address, read_address }
import ../rules/job { Job, Scope, plan_job }
import ../rules/machine { Machine }
import ../samples/samples { Sample }
import ../scene/pieces { Instance }
import ../scene/scene { Choice }

pub var sample = Sample.pump
pub var choice = Choice { instance: Instance.first_at(read_address(Sample.pump.first_job)) }

// How far apart the picture's parts are, in percent.
pub var spread = 100

pub live machine = Machine(@sample.design()) catch _ { panic("the samples are tested") }
pub live target = @machine.place(@choice.instance.address)

// There's no job while the whole machine is chosen.
pub live job: Job? = if @target.address.is_empty() {
  none
} else {
  plan_job(@machine, @target.address, @choice.scope)
}

pub live steps = @job?.steps else []

pub fn choose(address: Address) { choose_copy(Instance.first_at(address)) }

pub fn choose_copy(instance: Instance) {
  @choice = Choice { instance }
  @spread = if instance.address.is_empty() { 0 } else { 100 }
}

pub fn set_spread(percent: Int) { @spread = percent }

pub fn set_scope(scope: Scope) { @choice.scope = scope }
