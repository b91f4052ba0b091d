# skiplogic
A Stet package that checks completed answers against a form's branching instructions. SPEC.md describes it.
