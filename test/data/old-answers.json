{
"/applications": {"items": [{"parcel": "yard", "number": 1, "conveyancer": "cora", "lodged_at": "2027-01-07T03:37:10.491Z", "kind": "dealing", "dealing": {"type": "transfer", "moves": [{"from": "ann", "to": "b12", "share": "1/2"}]}, "status": "pending", "revisions": [{"at": "2027-01-07T03:37:10.492Z", "was": {"type": "transfer", "moves": [{"from": "ann", "to": "b0", "share": "1/2"}]}}, {"at": "2027-01-07T03:37:10.493Z", "was": {"type": "transfer", "moves": [{"from": "ann", "to": "b1", "share": "1/2"}]}}, {"at": "2027-01-07T03:37:10.494Z", "was": {"type": "transfer", "moves": [{"from": "ann", "to": "b2", "share": "1/2"}]}}, {"at": "2027-01-07T03:37:10.495Z", "was": {"type": "transfer", "moves": [{"from": "ann", "to": "b3", "share": "1/2"}]}}, {"at": "2027-01-07T03:37:10.496Z", "was": {"type": "transfer", "moves": [{"from": "ann", "to": "b4", "share": "1/2"}]}}, {"at": "2027-01-07T03:37:10.498Z", "was": {"type": "transfer", "moves": [{"from": "ann", "to": "b5", "share": "1/2"}]}}, {"at": "2027-01-07T03:37:10.499Z", "was": {"type": "transfer", "moves": [{"from": "ann", "to": "b6", "share": "1/2"}]}}, {"at": "2027-01-07T03:37:10.500Z", "was": {"type": "transfer", "moves": [{"from": "ann", "to": "b7", "share": "1/2"}]}}, {"at": "2027-01-07T03:37:10.501Z", "was": {"type": "transfer", "moves": [{"from": "ann", "to": "b8", "share": "1/2"}]}}, {"at": "2027-01-07T03:37:10.502Z", "was": {"type": "transfer", "moves": [{"from": "ann", "to": "b9", "share": "1/2"}]}}, {"at": "2027-01-07T03:37:10.503Z", "was": {"type": "transfer", "moves": [{"from": "ann", "to": "b10", "share": "1/2"}]}}, {"at": "2027-01-07T03:37:10.503Z", "was": {"type": "transfer", "moves": [{"from": "ann", "to": "b11", "share": "1/2"}]}}], "decisions": [], "blocked_by": []}, {"parcel": "yard", "number": 2, "conveyancer": "cora", "lodged_at": "2027-01-07T03:37:10.504Z", "kind": "dealing", "dealing": {"type": "release", "charge": 99}, "status": "pending", "revisions": [], "decisions": [], "blocked_by": []}, {"parcel": "yard", "number": 3, "conveyancer": "cora", "lodged_at": "2027-01-07T03:37:10.505Z", "kind": "dealing", "dealing": {"type": "completion", "steps": [{"type": "charge", "owner": "ann", "share": "1/4", "lender": "bank", "amount": 999999999999999}, {"type": "release", "charge": 3}]}, "status": "pending", "revisions": [], "decisions": [], "blocked_by": []}], "next": null},
"/parcels/yard": {"id": "yard", "description": "The yard", "entry": 1, "owners": [{"owner": "ann", "share": "1/1"}], "charges": [], "later_corrections": [], "notices": []},
"/parcels/yard/history": {"items": [{"number": 1, "at": "2027-01-07T03:37:10.489Z", "registrar": "rita", "act": {"type": "registration", "description": "The yard", "owners": [{"owner": "ann", "share": "1/1"}]}, "corrected_by": []}], "next": null}
}
