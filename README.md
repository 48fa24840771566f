# layers
Animates a control's properties as overlapping states such as hovered, pressed and disabled come and
go. SPEC.md describes it.
