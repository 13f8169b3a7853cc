tr { break-inside: avoid }
.yard { overflow-wrap: anywhere }
