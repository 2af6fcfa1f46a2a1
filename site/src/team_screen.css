.email { display: block; font-size: .85rem; overflow-wrap: anywhere }
