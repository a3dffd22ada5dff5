// One of a repair's workarounds, as the ranking and that repair's own screen list it.
import ../../src/repairs { Member }
import ./layout { TagLink, TwoLines }

pub view MemberLines(member: Member) {
  <TwoLines second={member.defect}>
    <TagLink id={member.id} tag={member.tag}/>
    " "<small class="timing">{member.timing.summary()}</small>
  </TwoLines>
}
